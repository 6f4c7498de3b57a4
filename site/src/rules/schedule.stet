// Clause 7's schedule of prefixes, and its totals.
import fields
import ./amount { amount }
import ./clause { Clause }
import ./grant { Grant, is_all_granted }
import ./notation { prefix_text, span_text, spells_prefix }
import ./prefix { Family, Prefix }
import ./remainder { remainder }

// A row of the schedule of prefixes.
pub data Entry {
  number: Text,
  prefix: Text,
  span: Text,
  amount: Text,
  terms: Text,
  is_too_small: Bool,
}

pub Entry is fields.Fields

pub fn entries(grant: Grant) -> List<Entry> {
  claim result.size == grant.prefixes.size
  claim every at, entry in result { is_row_for(grant, at, entry) }

  List.filled_by(grant.prefixes.size, at => entry_at(grant, at))
}

pub spec fn is_row_for(grant: Grant, at: Size, entry: Entry) -> Bool {
  grant.prefixes.get(at) is some(listed)
    and entry.number == "7.{at + 1}"
    and spells_prefix(entry.prefix, listed)
    and entry.is_too_small != grant.allows(listed)
}

fn entry_at(grant: Grant, at: Size) -> Entry {
  claim is_row_for(grant, at, result)

  listed = grant.prefixes[at]
  is_too_small = grant.rule(listed) is :too_small(_)
  Entry {
    number: Clause.prefixes.item(at),
    prefix: prefix_text(listed),
    span: span_text(listed.first(), listed.last()),
    amount: amount([listed], listed.family),
    terms: if is_too_small { "no, too small" } else { lengths_text(grant, listed) },
    is_too_small,
  }
}

fn lengths_text(grant: Grant, listed: Prefix) -> Text {
  longest = grant.longest_piece(listed) else return "/{listed.length()} only"
  "/{listed.length()} to /{longest}"
}

// The subtraction in figures, for each family that she holds.
pub fn totals(grant: Grant) -> List<Text> {
  held = remainder(grant.held, [])
  withheld = remainder(grant.held, grant.prefixes)
  Family.all.filter(family => held.any(block => block.family == family)).map(family => {
    "{family.label}: {amount(held, family)} held, less {amount(withheld, family)} withheld, "
      + "leaves {amount(grant.prefixes, family)}."
  })
}
