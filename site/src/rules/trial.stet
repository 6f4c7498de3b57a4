// Tries an announcement against the letter, and names the clause that decides it.
import time { Date }
import ./advice { explain, suggest }
import ./asn { Asn, asn_advice, read_asn }
import ./grant { Grant }
import ./letter { Letter }
import ./notation { prefix_text, range_text, read_prefix }
import ./prefix { Prefix, covers, touches }
import ./wording { Clause, date_text, origin_text }

// The trial as it's typed. A blank origin or day isn't checked.
pub data Trial { route: Text = "", origin: Text = "", day: Text = "" }

pub data Verdict { route: Prefix, clause: Clause, item: Size? = none, reason: Text }

pub type Answer = idle | unclear(message: Text, fixes: List<Text>) | verdict(Verdict)

// The schedule is the only clause that permits anything.
pub fn Verdict.is_permitted(self) -> Bool { @clause == :prefixes }

pub fn Verdict.citation(self) -> Text {
  if @item is some(at) { @clause.item(at) } else { "{@clause.number}" }
}

pub fn answer(letter: Letter, trial: Trial) -> Answer {
  if trial.route.is_blank() { return :idle }
  route = read_prefix(trial.route) catch mistake {
    return :unclear(explain(mistake), suggest(mistake))
  }

  (origin, day) = (read_asn(trial.origin), Date.parse(trial.day))
  if origin is none and not trial.origin.is_blank() { return :unclear(asn_advice, []) }
  if day is none and not trial.day.is_blank() { return :unclear("Give a whole date.", []) }
  :verdict(judge(letter, route, origin, day))
}

fn judge(letter: Letter, route: Prefix, origin: Asn?, day: Date?) -> Verdict {
  claim result.is_permitted()
    == (letter.grant.allows(route)
      and (origin is none or origin == letter.origin())
      and (if day is some(date) { is_in_force(letter, date) }))

  verdict = judge_route(letter.grant, route)
  if not verdict.is_permitted() { return verdict }
  if origin is some(number) and origin != letter.origin() {
    return Verdict {
      route,
      clause: :authority,
      reason: "The origin has to be {origin_text(letter)}, and not AS{number}.",
    }
  }

  if day is some(date) and not is_in_force(letter, date) {
    return Verdict {
      route,
      clause: :term,
      reason: "The letter isn't in force on {date_text("{date}")}.",
    }
  }

  verdict
}

fn is_in_force(letter: Letter, day: Date) -> Bool {
  has_begun = Date.parse(letter.form.starts) is some(first) and first <= day
  has_begun
    and (letter.form.is_open_ended or (Date.parse(letter.form.ends) is some(last) and day <= last))
}

fn judge_route(grant: Grant, route: Prefix) -> Verdict {
  claim result.is_permitted() == grant.allows(route)

  name = prefix_text(route)
  match grant.rule(route) {
    :permitted(entry) => {
      listed = grant.prefixes[entry]
      how = if listed == route {
        "is listed as it stands"
      } else {
        "is a piece of {prefix_text(listed)}"
      }

      Verdict { route, clause: :prefixes, item: entry, reason: "{name} {how}." }
    }
    :too_small(_) => {
      longest = grant.limits.longest(route.family)
      Verdict { route, clause: :smallest, reason: "{name} is more specific than /{longest}." }
    }
    :withheld(range) => {
      how = if covers(grant.withheld_pieces[range], route) { "lies within" } else { "overlaps" }
      reason = "{name} {how} the withheld range {range_text(grant.withheld[range])}."
      Verdict { route, clause: :withheld, item: range, reason }
    }
    :not_held => {
      how = if touches(grant.held, route) { "reaches beyond" } else { "lies outside" }
      Verdict { route, clause: :held, reason: "{name} {how} the blocks held." }
    }
  }
}

// Routes that are worth a try: a whole block, the last entry, and a piece of the first.
pub fn examples(grant: Grant) -> Set<Text> {
  var routes = Set<Text>()
  if grant.held.first() is some(block) { routes.add(prefix_text(block)) }
  if grant.prefixes.last() is some(entry) { routes.add(prefix_text(entry)) }
  if grant.prefixes.first() is some(entry) and not entry.is_address() {
    routes.add(prefix_text(entry.half(true)))
  }

  routes
}
