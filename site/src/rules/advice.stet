// What to tell someone who has something to fix, in the letter or in a trial.
import ./notation { Mistake, address_text, prefix_text, span_text }
import ./prefix { Address, Prefix }
import ./range { Range }

pub const name_advice = "Give a name."
pub const asn_advice = "Write an AS number from 1 to 4294967294, such as AS64500."
pub const date_advice = "Give a whole date."
pub const backward_term_advice = "This is before the first day."
pub const no_reference_advice = "Give the replacement a reference."
pub const same_reference_advice = "This is the earlier letter's reference. Give a new one."

pub fn other_carrier_advice(earlier_asn: Str) -> Text {
  "The earlier letter is to {earlier_asn.trim()}. A letter to one carrier can't revoke another's."
}

pub const no_blocks_advice = "List at least one block."

pub const outside_advice =
  "This range is outside your blocks, so it withholds nothing. Correct it or remove it."

pub const note_advice =
  "A note can't begin with an address. Give the address its own line, or reword the note."

pub fn explain(mistake: Mistake) -> Text {
  match mistake {
    :blank => "This line has a note, but no addresses."
    :bad_address(text) if text.is_empty() => "An address is missing."
    :bad_address(text) => "“{text}” isn't an IPv4 or IPv6 address."
    :no_length(family) => "Add a slash and a length. A single address is /{family.width}."
    :bad_length(family) => "An {family.label} length is a plain number from 0 to {family.width}."
    :misaligned(start, around) => "A /{around.length()} can't start at {address_text(start)}."
    :backward(_, _) => "This range ends before it starts."
    :mixed_families => "One end is IPv4, and the other is IPv6."
    :not_one_prefix(range) => splitting_advice(range)
  }
}

// A range in IPv6 can take over two hundred prefixes.
const most_named = 4

fn splitting_advice(range: Range) -> Text {
  pieces = range.pieces()
  named = if pieces.size <= most_named { ": {pieces.map(prefix_text).join(", ")}" } else { "" }
  "A block has to be one prefix, and this takes {pieces.size}{named}. "
    + "Check both ends, or give each prefix its own line."
}

// What she may have meant. These are only offered, and it's for her to choose one.
pub fn suggest(mistake: Mistake) -> List<Text> {
  match mistake {
    :misaligned(start, around) => [prefix_text(around), prefix_text(widest_from(start))]
    :backward(first, last) => [span_text(last, first)]
    else => []
  }
}

fn widest_from(start: Address) -> Prefix {
  start.widened(start.bits.find_last_where(bit => bit).map(at => at + 1) else 0)
}
