import ./helpers { form_of, spots, today }
import ./letter { Letter }
import ./model { Sketch }
import ./notation { read_prefix }
import ./problem { Spot }
import ./samples { Sample }

test "a line that can't be read is left out, and fixes are only offered" {
  letter = Letter(Sample.messy.form(today))
  expect letter.is_draft()
  expect letter.grant.prefixes == [read_prefix("198.18.0.0/20")]
  expect letter.problems == [
    Problem {
      spot: :line(:held, 1),
      message: "A /22 can't start at 198.18.34.0.",
      fixes: ["198.18.32.0/22", "198.18.34.0/23"],
    },
    Problem { spot: :line(:held, 2), message: "“203.0.113” isn't an IPv4 or IPv6 address." },
    Problem {
      spot: :line(:withheld, 0),
      message: "This range ends before it starts.",
      fixes: ["198.18.5.0 – 198.18.6.255"],
    },
  ]
}

test "a block whose ends aren't one prefix's is left out, and nothing is offered in its place" {
  (text, takes) = each(
    ("198.18.0.0 - 198.18.11.255", "2: 198.18.0.0/21, 198.18.8.0/22"),
    ("192.0.2.1 - 192.0.2.15", "4: 192.0.2.1/32, 192.0.2.2/31, 192.0.2.4/30, 192.0.2.8/29"),
    ("192.0.2.1 - 192.0.2.16", "5"),
    ("::1 - ffff{":ffff".repeat(6)}:fffe", "254"),
  )

  letter = Letter(form_of(["203.0.113.0/24", text], []))
  message = "A block has to be one prefix, and this takes {takes}. "
    + "Check both ends, or give each prefix its own line."
  expect letter.problems == [Problem { spot: :line(:held, 1), message }]
  expect letter.grant.held == [read_prefix("203.0.113.0/24")]
}

test "an empty line is ignored, unless it has a note" {
  var form = form_of(["192.0.2.0/24", ""], [" "])
  expect spots(form) == []
  form.withheld[0].note = "Hospital"
  expect spots(form) == [:line(:withheld, 0)]
}

test "each range that misses her blocks is one thing to fix, once they can all be read" (
  sketch: Sketch,
) {
  model = sketch.model()
  var form = model.form(), outside = List<Spot>()
  form.held.push(Line {})
  form.withheld.insert(0, Line {})
  for at, gap in model.withheld {
    if model.is_outside(gap) { outside.push(:line(:withheld, at + 1)) }
  }

  expect spots(form) == outside
  expect spots(Form { ..form, held: [Line {}] }) == [:line(:held, 0)]
  for unreadable in [Line { text: "198.18.1.0/20" }, Line { note: "South" }] {
    expect spots(Form { ..form, held: [unreadable] + form.held }) == [:line(:held, 0)]
  }
}
