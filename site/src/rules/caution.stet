// Things that don't make the letter a draft, but that she probably didn't mean.
import time { Date }
import ./amount { amount }
import ./change { Change }
import ./grant { Grant }
import ./letter { Letter }
import ./notation { prefix_text, range_text }
import ./prefix { Family, covers, touches }
import ./remainder { remainder }
import ./wording { Clause, date_text }

pub data Remedy { label: Text, change: Change }

pub data Caution { clause: Clause, message: Text, remedy: Remedy? = none }

pub fn cautions(letter: Letter, today: Date) -> List<Caution> {
  grant = letter.grant
  var found = overlapping_blocks(grant) + stray_ranges(grant)
  found.append(Family.all.filter_map(family => stranded_pieces(grant, family)))
  if grant.prefixes.is_empty() and not grant.held.is_empty() {
    found.push(Caution { clause: :withheld, message: "Everything that you hold is withheld." })
  }

  if not letter.form.is_open_ended and Date.parse(letter.form.ends) is some(last) and last < today {
    found.push(Caution {
      clause: :term,
      message: "This letter ran out on {date_text(letter.form.ends)}.",
    })
  }

  found
}

fn overlapping_blocks(grant: Grant) -> List<Caution> {
  var found = List<Caution>()
  for at, block in grant.held {
    other = grant.held[..at].first_where(earlier => earlier.overlaps(block)) else continue
    message = "{prefix_text(block)} overlaps {prefix_text(other)}. What they share counts once."
    found.push(Caution { clause: :held, message })
  }

  found
}

// A range that misses the blocks is often a slip that leaves the real range unprotected.
fn stray_ranges(grant: Grant) -> List<Caution> {
  all_held = remainder(grant.held, [])
  var found = List<Caution>()
  for at, pieces in grant.withheld_pieces {
    if pieces.all(piece => covers(all_held, piece)) { continue }
    how = if pieces.any(piece => touches(grant.held, piece)) {
      "reaches beyond your blocks"
    } else {
      "is outside your blocks, so it withholds nothing"
    }

    found.push(Caution { clause: :withheld, message: "{range_text(grant.withheld[at])} {how}." })
  }

  found
}

fn stranded_pieces(grant: Grant, family: Family) -> Caution? {
  stranded = grant.stranded().filter(piece => piece.family == family)
  length = try stranded.map(piece => piece.length()).max()
  change: Change = if family == :ipv4 { :ipv4_limit(length) } else { :ipv6_limit(length) }
  Caution {
    clause: :smallest,
    message: "{stranded.size.with_noun("prefix is", "prefixes are")} smaller than "
      + "/{grant.limits.longest(family)}, so {amount(stranded, family)} can't be announced.",
    remedy: Remedy { label: "Allow {family.label} down to /{length}", change },
  }
}
