// Tries an announcement against the letter, and names the clause that decides it.
import time { Date }
import unicode
import ./advice { asn_advice, date_advice, explain, suggest }
import ./asn { Asn, read_asn }
import ./clause { FixedClause }
import ./form { Form }
import ./grant { Grant }
import ./letter { Letter, is_clear_of_withheld }
import ./notation { prefix_text, range_text, read_prefix, spells_prefix }
import ./prefix { Address, Prefix, covers, touches }
import ./wording { date_text, origin_text }

// The trial as it's typed. A blank origin or day isn't checked.
pub data Trial { route: Text = "", origin: Text = "", day: Text = "" }

pub data Verdict { route: Prefix, clause: FixedClause, item: Size? = none, reason: Text }

pub type Answer = idle | unclear(message: Text, fixes: List<Text>) | verdict(Verdict)

// The schedule is the only clause that permits anything.
pub fn Verdict.is_permitted(self) -> Bool { @clause == :prefixes }

pub fn Verdict.citation(self) -> Text {
  // These are the numbers that the letter's items are proved to have.
  claim match (@clause, @item) {
    (:withheld, some(at)) => result == "6.{at + 1}"
    (:prefixes, some(at)) => result == "7.{at + 1}"
    (_, none) => result == "{@clause.number()}"
    else => true
  }

  if @item is some(at) { @clause.item(at) } else { "{@clause.number()}" }
}

pub spec fn is_readable(trial: Trial) -> Bool {
  (any route: Prefix { spells_prefix(unicode.trim(trial.route), route) })
    and (trial.origin.is_blank() or read_asn(trial.origin) is not none)
    and (trial.day.is_blank() or Date.parse(trial.day) is not none)
}

pub spec fn is_wrong_origin(form: Form, origin: Asn?) -> Bool {
  origin is not none and match form.origin {
    :holder => origin != read_asn(form.holder.asn)
    :carrier => origin != read_asn(form.carrier.asn)
  }
}

// A term whose dates can't be read has no days in it.
pub spec fn is_outside_term(form: Form, day: Date?) -> Bool {
  date = day else return false
  first = Date.parse(form.starts) else return true
  if form.is_open_ended { return date < first }
  last = Date.parse(form.ends) else return true
  date < first or last < date
}

// The clause that's cited does permit or exclude the route, and so does its item, if it has items.
pub spec fn is_well_cited(letter: Letter, origin: Asn?, day: Date?, verdict: Verdict) -> Bool {
  (grant, route) = (letter.grant, verdict.route)
  match (verdict.clause, verdict.item) {
    (:prefixes, some(at)) => grant.prefixes.get(at) is some(entry) and entry.contains(route)
    (:withheld, some(at)) => grant.withheld.get(at) is some(range)
      and any address: Address { route.contains(address) and range.has(address) }
    (:held, none) => any address: Address {
      route.contains(address) and not covers(grant.held, address)
    }
    (:smallest, none) => route.length() > letter.form.limits.longest(route.family)
    (:authority, none) => is_wrong_origin(letter.form, origin)
    (:term, none) => is_outside_term(letter.form, day)
    else => false
  }
}

pub fn answer(letter: Letter, trial: Trial) -> Answer {
  claim (result is :idle) == trial.route.is_blank()
  claim (result is :verdict(_)) == is_readable(trial)

  // The verdict is on the route that was typed, is right, and cites what decides it.
  claim if result is :verdict(verdict) { spells_prefix(unicode.trim(trial.route), verdict.route) }
  claim if result is :verdict(verdict) {
    verdict.is_permitted()
      == (letter.grant.allows(verdict.route)
        and not is_wrong_origin(letter.form, read_asn(trial.origin))
        and not is_outside_term(letter.form, Date.parse(trial.day)))
  }

  claim if result is :verdict(verdict) {
    is_well_cited(letter, read_asn(trial.origin), Date.parse(trial.day), verdict)
  }

  // The harm to rule out is telling her that a route is fine, when it has a customer's address.
  claim if result is :verdict(verdict) and verdict.is_permitted() {
    is_clear_of_withheld(letter.form, verdict.route)
  }

  if trial.route.is_blank() { return :idle }
  route = read_prefix(trial.route) catch mistake {
    return :unclear(explain(mistake), suggest(mistake))
  }

  (origin, day) = (read_asn(trial.origin), Date.parse(trial.day))
  if origin is none and not trial.origin.is_blank() { return :unclear(asn_advice, []) }
  if day is none and not trial.day.is_blank() { return :unclear(date_advice, []) }
  :verdict(judge(letter, route, origin, day))
}

pub spec fn permits(letter: Letter, trial: Trial) -> Bool {
  answer(letter, trial) is :verdict(verdict) and verdict.is_permitted()
}

// What to add to the answer, if the letter that this one replaces would give the other verdict.
pub fn contrast(letter: Letter, trial: Trial) -> Text? {
  spec was_permitted = letter.replaced() is some(earlier) and permits(earlier, trial)
  claim (result is none) == (letter.earlier is none or was_permitted == permits(letter, trial))
  claim if result is some(sentence) {
    sentence
      == if was_permitted {
        "The earlier letter permitted this."
      } else {
        "The earlier letter excluded this."
      }
  }

  earlier = try letter.replaced()
  :verdict(now) = answer(letter, trial) else return none
  :verdict(before) = answer(earlier, trial) else return none
  match (before.is_permitted(), now.is_permitted()) {
    (true, false) => "The earlier letter permitted this."
    (false, true) => "The earlier letter excluded this."
    else => none
  }
}

fn judge(letter: Letter, route: Prefix, origin: Asn?, day: Date?) -> Verdict {
  claim result.is_permitted()
    == (letter.grant.allows(route)
      and not is_wrong_origin(letter.form, origin)
      and not is_outside_term(letter.form, day))
  claim result.route == route and is_well_cited(letter, origin, day, result)

  verdict = judge_route(letter.grant, route)
  if not verdict.is_permitted() { return verdict }
  if origin is some(number) and origin != letter.origin() {
    return Verdict {
      route,
      clause: :authority,
      reason: "The origin has to be {origin_text(letter)}, and not AS{number}.",
    }
  }

  if day is some(date) and not is_in_force(letter, date) {
    return Verdict {
      route,
      clause: :term,
      reason: "The letter isn't in force on {date_text("{date}")}.",
    }
  }

  verdict
}

fn is_in_force(letter: Letter, day: Date) -> Bool {
  has_begun = Date.parse(letter.form.starts) is some(first) and first <= day
  has_begun
    and (letter.form.is_open_ended or (Date.parse(letter.form.ends) is some(last) and day <= last))
}

fn judge_route(grant: Grant, route: Prefix) -> Verdict {
  claim result.is_permitted() == grant.allows(route)
  claim result.route == route and match grant.rule(route) {
    :permitted(entry) => result.clause == :prefixes and result.item == entry
    :too_small(_) => result.clause == :smallest and result.item is none
    :withheld(range) => result.clause == :withheld and result.item == range
    :not_held => result.clause == :held and result.item is none
  }

  name = prefix_text(route)
  match grant.rule(route) {
    :permitted(entry) => {
      listed = grant.prefixes[entry]
      how = if listed == route {
        "is listed as it stands"
      } else {
        "is a piece of {prefix_text(listed)}"
      }

      Verdict { route, clause: :prefixes, item: entry, reason: "{name} {how}." }
    }
    :too_small(_) => {
      longest = grant.limits.longest(route.family)
      Verdict { route, clause: :smallest, reason: "{name} is more specific than /{longest}." }
    }
    :withheld(range) => {
      how = if covers(grant.withheld_pieces[range], route) { "lies within" } else { "overlaps" }
      reason = "{name} {how} the withheld range {range_text(grant.withheld[range])}."
      Verdict { route, clause: :withheld, item: range, reason }
    }
    :not_held => {
      how = if touches(grant.held, route) { "reaches beyond" } else { "lies outside" }
      Verdict { route, clause: :held, reason: "{name} {how} the blocks held." }
    }
  }
}

// Routes that are worth a try: a whole block, the last entry, and a piece of the first.
pub fn examples(grant: Grant) -> Set<Text> {
  var routes = Set<Text>()
  if grant.held.first() is some(block) { routes.add(prefix_text(block)) }
  if grant.prefixes.last() is some(entry) { routes.add(prefix_text(entry)) }
  if grant.prefixes.first() is some(entry) and not entry.is_address() {
    routes.add(prefix_text(entry.half(true)))
  }

  routes
}
