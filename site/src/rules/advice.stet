// What to tell someone who has a block, a range or a note to fix.
import ./notation { Mistake, address_text, prefix_text, span_text }
import ./prefix { Address, Prefix }
import ./range { Range }

pub const outside_advice =
  "This range is outside your blocks, so it withholds nothing. Correct it or remove it."

pub const note_advice =
  "A note can't begin with an address. Give the address its own line, or reword the note."

pub fn explain(mistake: Mistake) -> Text {
  match mistake {
    :blank => "This line has a note, but no addresses."
    :bad_address(text) if text.is_empty() => "An address is missing."
    :bad_address(text) => "“{text}” isn't an IPv4 or IPv6 address."
    :no_length(family) => "Add a slash and a length. A single address is /{family.width}."
    :bad_length(family) => "An {family.label} length is a plain number from 0 to {family.width}."
    :misaligned(start, around) => "A /{around.length()} can't start at {address_text(start)}."
    :backward(_, _) => "This range ends before it starts."
    :mixed_families => "One end is IPv4, and the other is IPv6."
    :not_one_prefix(range) => splitting_advice(range)
  }
}

// A range in IPv6 can take over two hundred prefixes.
const most_named = 4

fn splitting_advice(range: Range) -> Text {
  pieces = range.pieces()
  named = if pieces.size <= most_named { ": {pieces.map(prefix_text).join(", ")}" } else { "" }
  "A block has to be one prefix, and this takes {pieces.size}{named}. "
    + "Check both ends, or give each prefix its own line."
}

// What she may have meant. These are only offered, and it's for her to choose one.
pub fn suggest(mistake: Mistake) -> List<Text> {
  match mistake {
    :misaligned(start, around) => [prefix_text(around), prefix_text(widest_from(start))]
    :backward(first, last) => [span_text(last, first)]
    else => []
  }
}

fn widest_from(start: Address) -> Prefix {
  start.widened(start.bits.find_last_where(bit => bit).map(at => at + 1) else 0)
}
