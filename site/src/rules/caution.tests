import ./form { Form, Line, Section }
import ./helpers { Dash, form_of }
import ./model { Gap, Sketch, net_around, width_of }

fn messages(held: [Str], withheld: [Str], day: Date = helpers.today) -> List<Text> {
  cautions(Letter(form_of(held, withheld)), day).map(found => found.message)
}

expect messages(["198.18.0.0/23", "198.18.2.0/23"], ["198.18.0.0/22"])
  == ["Everything that you hold is withheld."]

expect messages(["198.18.0.0/22"], ["198.18.1.0/24"]).is_empty()

expect messages(["198.18.1.0/24", "198.18.0.0/22"], ["198.81.1.0/24", "198.18.3.0-198.18.4.0"]) == [
  "198.18.0.0/22 overlaps 198.18.1.0/24. What they share counts once.",
  "198.18.3.0 – 198.18.4.0 reaches beyond your blocks.",
]

expect messages(["2001:db8::/32"], ["2001:db8::/56"])
  == ["8 prefixes are smaller than /48, so 65,280 × /64 can't be announced."]

test "a letter runs out after its last day" {
  expect messages([], [], day: Date { year: 2028, month: 1, day: 7 }).is_empty()
  expect messages([], [], day: Date { year: 2028, month: 1, day: 8 })
    == ["This letter ran out on 7 January 2028."]
}

fn about_blocks(form: Form) -> List<Text> {
  cautions(Letter(form), helpers.today)
    .map(it => it.message)
    .filter(it => it.contains("your blocks"))
}

test "a range gets a caution just if it's partly outside blocks that can all be read" (
  sketch: Sketch,
) {
  model = sketch.model()
  form = model.form()
  expect about_blocks(form) == model.withheld
    .filter(gap => model.is_partly_outside(gap))
    .map(gap => "{gap.text()} reaches beyond your blocks.")
  expect about_blocks(Form { ..form, held: [] }) == []
  for unreadable in [Line { text: "198.18.1.0/20" }, Line { note: "South" }] {
    expect about_blocks(Form { ..form, held: form.held + [unreadable] }) == []
  }
}

table Phrase | before: Str            | after: Str {
  last       | "except "              | ""
  column     | "Acme\t"               | "\tBolt"
  listed     | "203.0.113/24,"        | ";x"
  sentence   | "Café, and also\u{a0}" | "."
  bracketed  | "("                    | ")"
  heading    | "Rack "                | ": Bolt"
}

fn notes_cautioned(take form: Form, section: Section, note: Str) -> List<Clause> {
  form.lines(section).push(Line { note })
  cautions(Letter(form), helpers.today)
    .filter(it => it.message.starts_with("The note"))
    .map(it => it.clause)
}

test "a note gets a caution just if it goes on to name something that clause 7 covers" (
  sketch: Sketch,
  section: Section,
  phrase: Phrase,
  pick: u8,
) {
  model = sketch.model()
  routes = model.routes().keys()
  route = routes[Int(pick) % routes.size]
  host = net_around(route.first, width_of(route.first))
  for (text, net) in [
    ("{route}", route),
    ("{host.first}", host),
    ("{host.first}–{host.first}", host),
  ] {
    is_covered = model.schedule().any(entry => entry.overlaps(net))
    expect notes_cautioned(model.form(), section, "{phrase.before}{text}{phrase.after}")
        .map(it => it.name)
      == if is_covered { [section.name] } else { [] }

    // A note that begins with the address is a thing to fix instead.
    expect notes_cautioned(model.form(), section, "{text}{phrase.after}") == []
  }
}

// All of ASCII that can be printed and isn't a letter or a digit, and some marks from beyond it.
fn marks() -> List<Text> {
  var found: List<Text> = ["\t", "\u{a0}", "\u{200b}", "–", "—", "…", "“", "»", "：", "。", "→"]
  for code in 0x20..0x7f {
    if u8(code) is not '0'..='9' | 'a'..='z' | 'A'..='Z' { found.push("{Char(u8(code))}") }
  }

  found
}

test "whatever marks are around it, what a note names gets a caution just if clause 7 has any" (
  sketch: Sketch,
  section: Section,
  dash: Dash,
  picks: (u16, u16, u16, u16),
) {
  model = sketch.model()
  routes = model.routes().keys()
  route = routes[Int(picks.0) % routes.size]
  later = routes.filter(
    it => width_of(it.first) == width_of(route.first) and not it.first.is_before(route.first)
  )
  span = Gap { first: route.first, last: later[Int(picks.1) % later.size].first }
  (before, after) = (marks()[Int(picks.2) % marks().size], marks()[Int(picks.3) % marks().size])
  for (text, named) in [
    ("{route}", Gap { first: route.first, last: route.last() }),
    ("{span.last}", Gap { first: span.last, last: span.last }),
    ("{span.first}{dash.text}{span.last}", span),
    ("{span.last}{dash.text}{span.first}", span),
  ] {
    expect notes_cautioned(model.form(), section, "not{before}{text}{after}now").map(it => it.name)
      == if model.schedule().any(entry => named.meets(entry)) { [section.name] } else { [] }
  }
}

test "no two marks hide what a note names" {
  set_time_limit(120s)
  text = each("198.18.9.0/24", "2001:db8:5::/48", "198.18.5.0 – 198.18.13.255")
  for one in marks() {
    for other in marks() {
      expect named_by(:held, "not{one}{other}{text}{one}{other}") == [text]
    }
  }
}

// What each caution says that the note names.
fn named_by(section: Section, note: Str) -> List<Text> {
  var form = helpers.form_with_two_ranges()
  form.held.push(Line { text: "2001:db8::/32" })
  form.lines(section)[0].note = note
  letter = Letter(form)
  expect not letter.is_draft()
  cautions(letter, helpers.today).map(
    it => it.message
      .replace("The note on {section.noun.lower_ascii()} 1 names ", "")
      .replace(", but a note withholds nothing.", "")
  )
}

test named_by {
  :held, "except:198.18.9.0/24"              => ["198.18.9.0/24"]
  :held, "excl.198.18.9.0/24"                => ["198.18.9.0/24"]
  :held, "except 198.18.9.0/24..."           => ["198.18.9.0/24"]
  :held, "except:2001:db8:5::/48"            => ["2001:db8:5::/48"]
  :held, "except 198.18.5.0 - 198.18.13.255" => ["198.18.5.0 – 198.18.13.255"]
  :withheld, "also:198.18.9.0/24"            => ["198.18.9.0/24"]
  :held, "see:198.18.5.0/24"                 => []
  :held, "except 198.18.5.0 - 198.18.5.255"  => []
  :held, "except:203.0.113.0/24"             => []
  :held, "except 198.18.9.256"               => []
  :held, "OID 1.3.198.18.9.0"                => []
}

fn gap_cautions(earlier_ends: Str, is_open_ended: Bool, starts: Str) -> List<Text> {
  earlier = Form { ..helpers.form_in_force(), ends: earlier_ends, is_open_ended }
  form = Form { ..helpers.form_in_force(), starts, is_open_ended: true }
  cautions(Letter(form, earlier: earlier), helpers.today).map(
    it => it.message.replace("Neither this letter nor the one that it replaces is in force ", "")
  )
}

test gap_cautions {
  "2027-05-31", false, "2027-05-31" => []
  "2027-05-31", false, "2027-06-01" => []
  "2027-05-31", false, "2027-06-02" => ["on 1 June 2027."]
  "2027-12-31", false, "2028-03-01" => ["from 1 January 2028 through 29 February 2028."]
  "2027-05-31", true, "2027-06-04"  => []
  "2027-05-31", false, "2020-01-01" => []
  "2027-05-31", false, ""           => []
  "9999-12-31", false, "9999-12-31" => []
}
