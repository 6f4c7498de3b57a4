// Things that don't make the letter a draft, but that she probably didn't mean.
import time { Date }
import ./amount { amount }
import ./clause { Clause }
import ./form { Section }
import ./form_change { Change }
import ./grant { Grant }
import ./letter { Letter }
import ./line_checks { are_blocks_known }
import ./mention { begins_with_address, ranges_named }
import ./notation { prefix_text, range_text }
import ./prefix { Family, covers, touches }
import ./remainder { remainder }
import ./wording { date_text }

pub data Remedy { label: Text, change: Change }

pub data Caution { clause: Clause, message: Text, remedy: Remedy? = none }

pub fn cautions(letter: Letter, today: Date) -> List<Caution> {
  grant = letter.grant
  var found = overlapping_blocks(grant) + addresses_in_notes(letter, :held)
  found.append(overhanging_ranges(letter) + addresses_in_notes(letter, :withheld))
  found.append(Family.all.filter_map(family => stranded_pieces(grant, family)))
  if grant.prefixes.is_empty() and not grant.held.is_empty() {
    found.push(Caution { clause: :withheld, message: "Everything that you hold is withheld." })
  }

  if not letter.form.is_open_ended and Date.parse(letter.form.ends) is some(last) and last < today {
    found.push(Caution {
      clause: :term,
      message: "This letter ran out on {date_text(letter.form.ends)}.",
    })
  }

  if days_between(letter) is some((first, last)) {
    (from, through) = (date_text("{first}"), date_text("{last}"))
    days = if first == last { "on {from}" } else { "from {from} through {through}" }
    message = "Neither this letter nor the one that it replaces is in force {days}."
    found.push(Caution { clause: :term, message })
  }

  found
}

// The first and last of the days after the earlier letter has run out, and before this one begins.
fn days_between(letter: Letter) -> (Date, Date)? {
  earlier = try letter.earlier
  if earlier.is_open_ended { return none }
  first = try Date.parse(earlier.ends)?.plus_days(1)
  last = try Date.parse(letter.form.starts)?.plus_days(-1)
  if first <= last { (first, last) } else { none }
}

fn overlapping_blocks(grant: Grant) -> List<Caution> {
  var found = List<Caution>()
  for at, block in grant.held {
    other = grant.held[..at].first_where(earlier => earlier.overlaps(block)) else continue
    message = "{prefix_text(block)} overlaps {prefix_text(other)}. What they share counts once."
    found.push(Caution { clause: :held, message })
  }

  found
}

// A range that's wholly outside the blocks makes a draft instead.
fn overhanging_ranges(letter: Letter) -> List<Caution> {
  if not are_blocks_known(letter.form) { return [] }
  grant = letter.grant
  all_held = remainder(grant.held, [])
  var found = List<Caution>()
  for at, pieces in grant.withheld_pieces {
    if pieces.all(piece => covers(all_held, piece)) { continue }
    if not pieces.any(piece => touches(grant.held, piece)) { continue }
    message = "{range_text(grant.withheld[at])} reaches beyond your blocks."
    found.push(Caution { clause: :withheld, message })
  }

  found
}

// A note is printed beside its line, where an address in it may be taken for an exception. One that
// begins with an address makes a draft instead.
fn addresses_in_notes(letter: Letter, section: Section) -> List<Caution> {
  clause: Clause = if section == :held { :held } else { :withheld }
  var found = List<Caution>()
  for at, line in letter.form.lines(section) {
    if begins_with_address(line.note) { continue }
    named = ranges_named(line.note)
        .first_where(range => range.pieces().any(piece => touches(letter.grant.prefixes, piece)))
      else continue
    name = "{section.noun.lower_ascii()} {at + 1}"
    message = "The note on {name} names {range_text(named)}, but a note withholds nothing."
    found.push(Caution { clause, message })
  }

  found
}

fn stranded_pieces(grant: Grant, family: Family) -> Caution? {
  stranded = grant.stranded().filter(piece => piece.family == family)
  length = try stranded.map(piece => piece.length()).max()
  change: Change = if family == :ipv4 { :ipv4_limit(length) } else { :ipv6_limit(length) }
  Caution {
    clause: :smallest,
    message: "{stranded.size.with_noun("prefix is", "prefixes are")} smaller than "
      + "/{grant.limits.longest(family)}, so {amount(stranded, family)} can't be announced.",
    remedy: Remedy { label: "Allow {family.label} down to /{length}", change },
  }
}
