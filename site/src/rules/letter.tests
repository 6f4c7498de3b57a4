import addr { Addr }
import ./helpers { form_of, today }
import ./model { Sketch }
import ./notation { read_prefix }
import ./samples { Sample }

fn spots(form: Form) -> List<Spot> { Letter(form).problems.map(problem => problem.spot) }

fn with_text(field: Field, text: Str) -> Form {
  var form = Sample.valley.form(today)
  form.text(field) = text
  form
}

expect not Letter(each(Sample.valley, Sample.island).form(today)).is_draft()

test "a line that can't be read is left out, and fixes are only offered" {
  letter = Letter(Sample.messy.form(today))
  expect letter.is_draft()
  expect letter.grant.prefixes == [read_prefix("198.18.0.0/20")]
  expect letter.problems == [
    Problem {
      spot: :line(:held, 1),
      message: "A /22 can't start at 198.18.34.0.",
      fixes: ["198.18.32.0/22", "198.18.34.0/23"],
    },
    Problem { spot: :line(:held, 2), message: "“203.0.113” isn't an IPv4 or IPv6 address." },
    Problem {
      spot: :line(:withheld, 0),
      message: "This range ends before it starts.",
      fixes: ["198.18.5.0 – 198.18.6.255"],
    },
  ]
}

test "a block whose ends aren't one prefix's is left out, and nothing is offered in its place" {
  (text, takes) = each(
    ("198.18.0.0 - 198.18.11.255", "2: 198.18.0.0/21, 198.18.8.0/22"),
    ("192.0.2.1 - 192.0.2.15", "4: 192.0.2.1/32, 192.0.2.2/31, 192.0.2.4/30, 192.0.2.8/29"),
    ("192.0.2.1 - 192.0.2.16", "5"),
    ("::1 - ffff{":ffff".repeat(6)}:fffe", "254"),
  )

  letter = Letter(form_of(["203.0.113.0/24", text], []))
  message = "A block has to be one prefix, and this takes {takes}. "
    + "Check both ends, or give each prefix its own line."
  expect letter.problems == [Problem { spot: :line(:held, 1), message }]
  expect letter.grant.held == [read_prefix("203.0.113.0/24")]
}

test "an empty line is ignored, unless it has a note" {
  var form = form_of(["192.0.2.0/24", ""], [" "])
  expect spots(form) == []
  form.withheld[0].note = "Hospital"
  expect spots(form) == [:line(:withheld, 0)]
}

test "a blank letter lists what it needs" {
  expect spots(Sample.blank.form(today)) == [
    :line(:held, 0), :field(:holder_name), :field(:holder_asn), :field(:carrier_name),
    :field(:carrier_asn), :field(:signer),
  ]
}

test "the term may be one day, but can't run backward" {
  expect spots(with_text(:ends, "2027-01-08")) == []
  form = with_text(:ends, each("2027-01-07", "2027-02-30", ""))
  expect spots(form) == [:field(:ends)]
  expect spots(Form { ..form, is_open_ended: true }) == []
}

test "the holder needs an AS number only to originate, but it can't be a bad one" {
  expect spots(with_text(:holder_asn, "")) == [:field(:holder_asn)]
  expect spots(Form { ..with_text(:holder_asn, ""), origin: :carrier }) == []
  expect spots(Form { ..with_text(:holder_asn, "AS0"), origin: :carrier }) == [:field(:holder_asn)]
}

test "a name that can't be seen is missing" {
  field = each(Field.holder_name, Field.carrier_name, Field.signer)
  expect spots(with_text(field, each("\u{200b}", " \u{200e} ", "\u{ad}"))) == [:field(field)]
}

test "each range that misses her blocks is one thing to fix, once they can all be read" (
  sketch: Sketch,
) {
  model = sketch.model()
  var form = model.form(), outside = List<Spot>()
  form.held.push(Line {})
  form.withheld.insert(0, Line {})
  for at, gap in model.withheld {
    if model.is_outside(gap) { outside.push(:line(:withheld, at + 1)) }
  }

  expect spots(form) == outside
  expect spots(Form { ..form, held: [Line {}] }) == [:line(:held, 0)]
  for unreadable in [Line { text: "198.18.1.0/20" }, Line { note: "South" }] {
    expect spots(Form { ..form, held: [unreadable] + form.held }) == [:line(:held, 0)]
  }
}

// None of these puts any ink before a note's first word.
table Indent | text: Str {
  nothing    | ""
  spaces     | "  "
  tab        | "\t"
  wide       | "\u{a0}\u{3000}"
  invisible  | "\u{feff}\u{200b} \u{200e}"
}

fn spellings(address: Addr) -> List<Text> {
  bytes = address.bytes()
  in_full = bytes.chunks(2).map(pair => "{pair[0].hex(2)}{pair[1].hex(2)}").join(":")
  match address {
    :v4(_) => ["{address}", "{address}:179", "0000:0000:0000:0000:0000:ffff:{address}"]
    :v6(_, _) => ["{address}", "{address}".upper_ascii(), in_full]
  }
}

fn with_note(section: Section, note: Str) -> Form {
  var form = Sample.valley.form(today)
  form.lines(section)[1].note = note
  form
}

test "a note that begins with any address is one thing to fix, and its line still counts" (
  address: Addr,
  indent: Indent,
  section: Section,
  pick: u8,
) {
  (plain, spelled) = (Letter(with_note(section, "")), spellings(address))
  text = spelled[Int(pick) % spelled.size]
  for ending in [
    "", " Clinic", "\tClinic", "/24", "/129", "/", "-{text}", "–{text}", " - {text}", "..{text}",
    ", theirs", ".", ". Clinic", ": Clinic", ":Clinic", ";", "%eth0", "\u{a0}Café",
  ] {
    letter = Letter(with_note(section, "{indent.text}{text}{ending}"))
    expect letter.problems.map(problem => problem.spot) == [:note(section, 1)]
    expect letter.grant.held == plain.grant.held and letter.grant.withheld == plain.grant.withheld
  }
}

test "an address later in a note is nothing to fix" (address: Addr, section: Section) {
  for text in spellings(address) {
    for start in ["via ", "(", "24 ", "é"] {
      expect spots(with_note(section, "{start}{text}")) == []
    }
  }
}

test "nor is a note that only looks like an address at first" {
  note = each(
    "198.18.9",
    "198.18.9/24",
    "198.18.9.256",
    "198.18.9.1234",
    "1.3.6.1.4.1",
    "1.2.3.4b firmware",
    "2001:db8",
    "2001:db8::12345",
    "1:2:3:4:5:6:7:8:9",
    "00:1b:44:11:3a:b7",
    "Face::Book",
    "Cafe: 2",
  )
  expect spots(with_note(each(Section.all), note)) == []
}

fn replacement_spots(earlier_reference: Str, reference: Str, carrier_asn: Str) -> List<Spot> {
  var form = Form { ..helpers.form_in_force(), reference }
  form.carrier.asn = carrier_asn
  letter = Letter(form, earlier: Form { ..helpers.form_in_force(), reference: earlier_reference })
  letter.problems.map(problem => problem.spot)
}

test replacement_spots {
  "R1", "R2", " as 064510"           => []
  "R1", "R 1", "64510"               => []
  "", "R1", "64510"                  => []
  "", "", "64510"                    => [:field(:reference)]
  "R1", "\u{200b} ", "64510"         => [:field(:reference)]
  " R1", "r1\u{a0}\u{200b}", "64510" => [:field(:reference)]
  "Été", "éTE\u{301}", "64510"       => [:field(:reference)]
  "R1", "R2", "64511"                => [:field(:carrier_asn)]
  "R1", "R2", ""                     => [:field(:carrier_asn)]
  "R1", "R1", "x"                    => [:field(:carrier_asn), :field(:reference)]
}
