// Finds the addresses in a note, for two rules. A note that begins with an address makes a draft,
// and any other gets a caution if it names something in clause 7.
//
// Neither rule counts an address that runs into an ASCII letter or digit, or an IPv4 one that runs
// into a dot and a digit. Beyond that their answers differ, and have to stay so.
//
//   Where the address is                           Such as            Begins with it  Names it
//   before a cased letter or a digit beyond ASCII  198.18.9.0é        yes             no
//   before a dot or a colon and a digit, in IPv6   2001:db8::1.5      no              yes
//   anywhere but at the start                      see 198.18.9.0     no              yes
import addr { Addr }
import unicode
import ./ink { inked }
import ./notation { from_addr, read_range }
import ./range { Range }

// An address, and where it is in the note, in bytes.
data Mention { address: Addr, start: Size, end: Size }

// A second address in a pasted row becomes its note, and would be printed as if it counted.
pub fn begins_with_address(note: Str) -> Bool {
  text = inked(note)
  longest_at(text, 0, found => not is_front_of_longer_ipv6(text, found)) is not none
}

fn is_front_of_longer_ipv6(note: Str, found: Mention) -> Bool {
  // After IPv4, a colon and a digit are a port.
  found.address is :v6(_, _) and note.bytes[found.end..] is ['.' | ':', '0'..='9', ..]
}

// This is only for a caution, so it also takes a bare address, a misaligned prefix or a backward
// range.
pub fn ranges_named(note: Str) -> List<Range> {
  found = mentions(note)
  var named = List<Range>()
  for at, mention in found {
    if found.get(at + 1) is some(next) and as_range(note[mention.start..next.end]) is some(range) {
      named.push(range)
    }

    address = from_addr(mention.address)
    width = address.family.width
    prefix = address.widened(length_at(note[mention.end..], width) else width)
    named.push(Range { first: prefix.first(), last: prefix.last() })
  }

  named
}

fn as_range(text: Str) -> Range? {
  read_range(text) catch mistake {
    :backward(last, first) = mistake else return none
    Range { first, last }
  }
}

const digits = ascii_set("0123456789")

fn length_at(text: Str, width: Size) -> Size? {
  rest = try text.strip_prefix("/")
  length = try rest[..rest.skip(0, digits)].parse_digits(10)
  if length <= width { length } else { none }
}

fn mentions(note: Str) -> List<Mention> {
  var found = List<Mention>(), is_in_word = false
  for (start, char) in unicode.char_indices(note) {
    if not is_in_word and longest_at(note, start, it => stands_alone(note, it)) is some(mention) {
      is_part_of_longer = found.last() is some(last) and mention.end <= last.end
      if not is_part_of_longer { found.push(mention) }
    }

    is_in_word = is_letter_or_digit(char)
  }

  found
}

fn stands_alone(note: Str, found: Mention) -> Bool {
  runs_into_word = note[found.end..].chars.first() is some(next) and is_letter_or_digit(next)
  ends_dotted_number = found.address is :v4(_) and note.bytes[..found.start] is [.., '0'..='9', '.']
  not runs_into_word and not ends_dotted_number
}

// Only letters that have a case count, since Chinese, for one, puts no spaces around an address.
fn is_letter_or_digit(char: Char) -> Bool {
  unicode.is_lower(char) or unicode.is_upper(char) or unicode.is_digit(char)
}

const address_chars = ascii_set("0123456789abcdefABCDEF.:")
const longest_address = "ffff:ffff:ffff:ffff:ffff:ffff:255.255.255.255".size

// The longest address that starts here and that `counts` accepts. It's never just the front of a
// longer word or number, as 192.0.2.25 is of 192.0.2.256.
fn longest_at(note: Str, start: Size, counts: fn(Mention) -> Bool) -> Mention? {
  most = note[start..].first_bytes(longest_address).skip(0, address_chars)
  for end in reverse start + 1..=start + most {
    rest = note.bytes[end..]
    if rest is ['0'..='9' | 'a'..='z' | 'A'..='Z', ..] { continue }
    address = addr.parse(note[start..end]) else continue
    if address is :v4(_) and rest is ['.', '0'..='9', ..] { continue }
    found = Mention { address, start, end }
    if counts(found) { return found }
  }

  none
}
