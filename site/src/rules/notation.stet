// Reads and writes prefixes as engineers do. Reading never guesses: text either says exactly one
// thing, or is refused with the reason.
import addr { Addr }
import unicode
import ./prefix { Address, Family, Prefix }
import ./range { Range, ends_bound_a_prefix, is_before, parts_at }

part bit_order
part dash_lemmas

pub type Mistake =
  | blank
  | bad_address(Text)
  | no_length(Family)
  | bad_length(Family)
  | misaligned(start: Address, around: Prefix)
  | backward(first: Address, last: Address)
  | mixed_families
  | not_one_prefix(Range)

// Whether the text is this prefix's first address, a slash and its length, as Stet's address
// library defines those.
pub spec fn spells_prefix(text: [u8], prefix: Prefix) -> Bool {
  text.has('/')
    and addr.parsed_cidr(text) is some((start, length))
    and prefix.first() == from_addr(start)
    and prefix.length() == length
}

pub spec fn spells_address(text: [u8], address: Address) -> Bool {
  addr.parse_spec(text) is some(parsed) and from_addr(parsed) == address
}

// What's before and after the first dash, which is a hyphen or an en dash.
pub spec fn sides_of_dash(text: Str) -> (Str, Str)? {
  (front, back) = text.replace("–", "-").cut('-')
  (front, try back)
}

// Whether what was typed is the range's two ends, in order, or else a prefix that has those ends.
pub spec fn spells_range(text: Str, range: Range) -> Bool {
  if sides_of_dash(text) is some((front, back)) {
    spells_address(unicode.trim(front), range.first)
      and spells_address(unicode.trim(back), range.last)
      and not is_before(range.last, range.first)
  } else {
    any whole: Prefix {
      spells_prefix(unicode.trim(text), whole)
        and range.first == whole.first()
        and range.last == whole.last()
    }
  }
}

// Whether what was typed is the block as a prefix, or else its first and last address.
pub spec fn spells_block(text: Str, block: Prefix) -> Bool {
  spells_prefix(unicode.trim(text), block)
    or spells_range(text, Range { first: block.first(), last: block.last() })
}

pub spec fn is_same_family(a: Addr, b: Addr) -> Bool { (a is :v4(_)) == (b is :v4(_)) }

pub spec fn number_of(address: Addr) -> Int { big_endian(addr.bytes_of(address)) }

// Reads text such as 192.0.2.0/24. A bare address is refused, since it's more often a prefix whose
// length was forgotten than a single host.
pub fn read_prefix(text: Str) -> Prefix fails Mistake {
  // Text is accepted just if it spells a prefix, and is read as that prefix.
  claim if succeeds { spells_prefix(unicode.trim(text), result) }
  claim every prefix: Prefix {
    if spells_prefix(unicode.trim(text), prefix) { succeeds and result == prefix }
  }

  if text.is_blank() { fail :blank }
  (front, back) = unicode.trim(text).cut('/')
  start = read_address(front)
  digits = back else fail :no_length(start.family)
  around = start.widened(read_length(digits, start.family))
  if around.first() != start { fail :misaligned(start, around) }
  around
}

// Reads a prefix, or two addresses with a dash between them.
pub fn read_range(text: Str) -> Range fails Mistake {
  // Text is accepted just if it spells a range, and is read as that range.
  claim if succeeds { spells_range(text, result) }
  claim every range: Range {
    if spells_range(text, range) { succeeds and result == range }
  }

  claim if text.is_blank() { fails }

  // The harm to rule out is a line that's accepted, and yet protects less than she typed.
  claim if succeeds { result.has(result.first) and result.has(result.last) }
  claim every host: Addr {
    if succeeds
        and sides_of_dash(text) is some((front, back))
        and addr.parse_spec(unicode.trim(front)) is some(low)
        and addr.parse_spec(unicode.trim(back)) is some(high)
        and is_same_family(host, low) {
      result.has(from_addr(host)) == (number_of(low) <= number_of(host) <= number_of(high))
    }
  }

  proof a_dash_is_not_blank(text)
  if split_at_dash(text) is some((front, back)) { return read_ends(front, back) }
  whole = read_prefix(text)
  Range { first: whole.first(), last: whole.last() }
}

// Reads a prefix, or a prefix's first and last address with a dash between them.
pub fn read_block(text: Str) -> Prefix fails Mistake {
  // Text is accepted just if it spells a block, and is read as that block.
  claim if succeeds { spells_block(text, result) }
  claim every block: Prefix {
    if spells_block(text, block) { succeeds and result == block }
  }

  claim if text.is_blank() { fails }

  // The harm to rule out is a block that's rounded, so that she signs for addresses that she didn't
  // type, or loses some that she did.
  claim every host: Addr {
    if succeeds
        and sides_of_dash(text) is some((front, back))
        and addr.parse_spec(unicode.trim(front)) is some(low)
        and addr.parse_spec(unicode.trim(back)) is some(high) {
      result.contains(from_addr(host))
        == (is_same_family(host, low) and number_of(low) <= number_of(host) <= number_of(high))
    }
  }

  proof a_dash_is_not_blank(text)
  proof ends_have_no_slash(text)
  block = read_prefix(text) catch mistake { read_block_by_ends(text) else fail mistake }
  proof ends_bound_a_prefix(block)
  block
}

// Returns none unless the text is meant as two ends. A dash after a slash is a slip in a prefix's
// length, and is explained as one.
fn read_block_by_ends(text: Str) -> Prefix? fails Mistake {
  (front, back) = try split_at_dash(text)
  if front.has('/') { return none }
  range = read_ends(front, back)
  range.as_prefix() else fail :not_one_prefix(range)
}

// The claims have their own `sides_of_dash`, so that a slip here can't change them too.
fn split_at_dash(text: Str) -> (Text, Text)? {
  (front, some(back)) = text.replace("–", "-").cut('-') else return none
  (front, back)
}

fn read_ends(front: Str, back: Str) -> Range fails Mistake {
  (first, last) = (read_address(unicode.trim(front)), read_address(unicode.trim(back)))
  if first.family != last.family { fail :mixed_families }
  if last.bits < first.bits { fail :backward(first, last) }
  Range { first, last }
}

fn read_address(text: Str) -> Address fails Mistake {
  from_addr(addr.parse(text) else fail :bad_address(text))
}

fn read_length(digits: Str, family: Family) -> Size fails Mistake {
  length = digits.parse_digits(10) else fail :bad_length(family)
  if length > family.width or (digits.size > 1 and digits[0] == '0') { fail :bad_length(family) }
  length
}

pub fn prefix_text(prefix: Prefix) -> Text {
  claim spells_prefix(result, prefix)

  "{address_text(prefix.first())}/{prefix.length()}"
}

pub fn address_text(address: Address) -> Text {
  claim spells_address(result, address)

  bytes = List.filled_by(address.bits.size / 8, at => byte_of(address.bits[at * 8..at * 8 + 8]))
  packed = addr.from_bytes(bytes) else panic("an address has 4 or 16 bytes")
  proof addr.text_round_trip(packed)
  "{packed}"
}

pub fn span_text(first: Address, last: Address) -> Text {
  "{address_text(first)} – {address_text(last)}"
}

// A range is written as a prefix if it's exactly one.
pub fn range_text(range: Range) -> Text {
  claim result == "{address_text(range.first)} – {address_text(range.last)}" or any whole: Prefix {
    spells_prefix(result, whole) and range.first == whole.first() and range.last == whole.last()
  }

  whole = range.as_prefix() else return span_text(range.first, range.last)
  prefix_text(whole)
}

// Bit 0 is the highest.
pub spec fn bit_of(byte: u8, at: Int) -> Bool { 0 <= at < 8 and ((byte >> (7 - at)) & 1) == 1 }

pub fn from_addr(address: Addr) -> Address {
  claim (result.family == :ipv4) == (address is :v4(_))
  claim result.bits.size == 8 * addr.bytes_of(address).size
  claim every i, bit in result.bits { bit == bit_of(addr.bytes_of(address)[i / 8], i % 8) }

  family: Family = if address is :v4(_) { :ipv4 } else { :ipv6 }
  bytes = address.bytes()
  Prefix {
    family,
    bits: List.filled_by(family.width, i => (bytes[i / 8] & (0x80 >> (i % 8))) != 0),
  }
}

fn byte_of(bits: [Bool]) -> u8 {
  require bits.size == 8
  claim every at in 0..8 { bit_of(result, at) == bits[at] }

  var byte: u8 = 0
  for bit in bits { byte = byte * 2 + u8(bit) }
  byte
}
