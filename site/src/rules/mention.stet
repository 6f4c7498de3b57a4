// Finds the addresses that a note names. This is only for a caution, so it also takes a bare
// address, a misaligned prefix or a backward range.
import addr { Addr }
import unicode
import ./notation { from_addr, read_range }
import ./range { Range }

// An address, and where it is in the note, in bytes.
data Mention { address: Addr, start: Size, end: Size }

pub fn ranges_named(note: Str) -> List<Range> {
  found = mentions(note)
  var named = List<Range>()
  for at, mention in found {
    if found.get(at + 1) is some(next) and as_range(note[mention.start..next.end]) is some(range) {
      named.push(range)
    }

    address = from_addr(mention.address)
    width = address.family.width
    prefix = address.widened(length_at(note[mention.end..], width) else width)
    named.push(Range { first: prefix.first(), last: prefix.last() })
  }

  named
}

fn as_range(text: Str) -> Range? {
  read_range(text) catch mistake {
    :backward(last, first) = mistake else return none
    Range { first, last }
  }
}

const digits = ascii_set("0123456789")

fn length_at(text: Str, width: Size) -> Size? {
  rest = try text.strip_prefix("/")
  length = try rest[..rest.skip(0, digits)].parse_digits(10)
  if length <= width { length } else { none }
}

fn mentions(note: Str) -> List<Mention> {
  var found = List<Mention>(), is_in_word = false
  for (start, char) in unicode.char_indices(note) {
    if not is_in_word and longest_at(note, start) is some(mention) {
      is_part_of_longer = found.last() is some(last) and mention.end <= last.end
      if not is_part_of_longer { found.push(mention) }
    }

    is_in_word = is_letter_or_digit(char)
  }

  found
}

const address_chars = ascii_set("0123456789abcdefABCDEF.:")
const longest_address = "ffff:ffff:ffff:ffff:ffff:ffff:255.255.255.255".size

fn longest_at(note: Str, start: Size) -> Mention? {
  most = note[start..].first_bytes(longest_address).skip(0, address_chars)
  for end in reverse start + 1..=start + most {
    if note[end..].chars.first() is some(next) and is_letter_or_digit(next) { continue }
    address = addr.parse(note[start..end]) else continue
    is_in_dotted_number =
      note.bytes[..start] is [.., '0'..='9', '.'] or note.bytes[end..] is ['.', '0'..='9', ..]
    if not (address is :v4(_) and is_in_dotted_number) { return Mention { address, start, end } }
  }

  none
}

// Only letters that have a case count, since Chinese, for one, puts no spaces around an address.
fn is_letter_or_digit(char: Char) -> Bool {
  unicode.is_lower(char) or unicode.is_upper(char) or unicode.is_digit(char)
}
