import ./helpers { form_of, today }
import ./model { Sketch }
import ./samples { Sample }

fn spots(form: Form) -> List<Spot> { Letter(form).problems.map(problem => problem.spot) }

fn with_text(field: Field, text: Str) -> Form {
  var form = Sample.valley.form(today)
  form.text(field) = text
  form
}

expect not Letter(each(Sample.valley, Sample.island).form(today)).is_draft()

test "a line that can't be read is left out, and fixes are only offered" {
  letter = Letter(Sample.messy.form(today))
  expect letter.is_draft()
  expect letter.grant.prefixes == [read_prefix("198.18.0.0/20")]
  expect letter.problems == [
    Problem {
      spot: :line(:held, 1),
      message: "A /22 can't start at 198.18.34.0.",
      fixes: ["198.18.32.0/22", "198.18.34.0/23"],
    },
    Problem { spot: :line(:held, 2), message: "“203.0.113” isn't an IPv4 or IPv6 address." },
    Problem {
      spot: :line(:withheld, 0),
      message: "This range ends before it starts.",
      fixes: ["198.18.5.0 – 198.18.6.255"],
    },
  ]
}

test "an empty line is ignored, unless it has a note" {
  var form = form_of(["192.0.2.0/24", ""], [" "])
  expect spots(form) == []
  form.withheld[0].note = "Hospital"
  expect spots(form) == [:line(:withheld, 0)]
}

test "a blank letter lists what it needs" {
  expect spots(Sample.blank.form(today)) == [
    :line(:held, 0), :field(:holder_name), :field(:holder_asn), :field(:carrier_name),
    :field(:carrier_asn), :field(:signer),
  ]
}

test "the term may be one day, but can't run backward" {
  expect spots(with_text(:ends, "2027-01-08")) == []
  form = with_text(:ends, each("2027-01-07", "2027-02-30", ""))
  expect spots(form) == [:field(:ends)]
  expect spots(Form { ..form, is_open_ended: true }) == []
}

test "the holder needs an AS number only to originate, but it can't be a bad one" {
  expect spots(with_text(:holder_asn, "")) == [:field(:holder_asn)]
  expect spots(Form { ..with_text(:holder_asn, ""), origin: :carrier }) == []
  expect spots(Form { ..with_text(:holder_asn, "AS0"), origin: :carrier }) == [:field(:holder_asn)]
}

test "a name that can't be seen is missing" {
  field = each(Field.holder_name, Field.carrier_name, Field.signer)
  expect spots(with_text(field, each("\u{200b}", " \u{200e} ", "\u{ad}"))) == [:field(field)]
}

test "each range that misses her blocks is one thing to fix, once they can all be read" (
  sketch: Sketch,
) {
  model = sketch.model()
  var form = model.form(), outside = List<Spot>()
  form.held.push(Line {})
  form.withheld.insert(0, Line {})
  for at, gap in model.withheld {
    if model.is_outside(gap) { outside.push(:line(:withheld, at + 1)) }
  }

  expect spots(form) == outside
  expect spots(Form { ..form, held: [Line {}] }) == [:line(:held, 0)]
  for unreadable in [Line { text: "198.18.1.0/20" }, Line { note: "South" }] {
    expect spots(Form { ..form, held: [unreadable] + form.held }) == [:line(:held, 0)]
  }
}
