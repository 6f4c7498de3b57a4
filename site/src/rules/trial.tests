import ./helpers { today }
import ./samples { Sample }

fn decided(trial: Trial, sample: Sample = :valley) -> Text {
  match answer(Letter(sample.form(today)), trial) {
    :idle => ""
    :unclear(message, _) => message
    :verdict(verdict) => "{verdict.citation()}: {verdict.reason}"
  }
}

test "each kind of route is decided by its own clause" {
  (route, expected) = each(
    (" ", ""),
    ("198.18.6.0/23", "7.3: 198.18.6.0/23 is listed as it stands."),
    ("198.18.9.0/24", "7.4: 198.18.9.0/24 is a piece of 198.18.8.0/22."),
    ("198.18.9.0/25", "8: 198.18.9.0/25 is more specific than /24."),
    ("198.18.13.0/24", "6.2: 198.18.13.0/24 lies within the withheld range 198.18.12.0/23."),
    ("2001:db8::/40", "6.3: 2001:db8::/40 overlaps the withheld range 2001:db8:a4::/46."),
    ("198.18.16.0/24", "5: 198.18.16.0/24 lies outside the blocks held."),
    ("198.18.1.0/23", "A /23 can't start at 198.18.1.0."),
  )

  expect decided(Trial { route }) == expected
}

const listed = Trial { route: "198.18.0.0/22" }

test "an origin is checked if it's given" {
  expect decided(Trial { ..listed, origin: "64500" }).starts_with("7.1:")
  expect decided(Trial { ..listed, origin: "AS64510" })
    == "4: The origin has to be AS64500, and not AS64510."
  expect decided(Trial { ..listed, origin: "AS" }) == asn_advice
}

test "the term includes its first and last days" {
  for day in ["2027-01-08", "2028-01-07"] {
    expect decided(Trial { ..listed, day }).starts_with("7.1:")
  }

  for day in ["2027-01-07", "2028-01-08"] {
    expect decided(Trial { ..listed, day }).starts_with("3:")
  }
}

test "a letter that runs until it's revoked still has a first day" {
  trial = Trial { route: "198.19.64.0/23", origin: "AS64505" }
  expect decided(Trial { ..trial, day: "9999-12-31" }, sample: :island).starts_with("7.1:")
  expect decided(Trial { ..trial, day: "2027-01-07" }, sample: :island).starts_with("3:")
}

expect judge_route(helpers.grant_of("198.18.0.0/20", ""), read_prefix("198.18.0.0/19")).reason
  == "198.18.0.0/19 reaches beyond the blocks held."
