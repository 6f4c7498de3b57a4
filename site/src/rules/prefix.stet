// A prefix is kept as its leading bits alone. So a misaligned one can't be written down, and IPv4
// and IPv6 share all their code and proofs.

pub table Family | width: Size | label: Str {
  ipv4           | 32          | "IPv4"
  ipv6           | 128         | "IPv6"
}

pub data Prefix { family: Family, bits: List<Bool> } where bits.size <= family.width

// An address is a prefix that leaves no bit open.
pub type Address = Prefix where it.bits.size == it.family.width

pub fn everything(family: Family) -> Prefix { Prefix { family, bits: [] } }

// The number after the slash.
pub fn Prefix.length(self) -> Size { @bits.size }

pub fn Prefix.is_address(self) -> Bool { @bits.size == @family.width }

pub fn Prefix.contains(self, other: Prefix) -> Bool {
  claim result
    == (@family == other.family
      and @bits.size <= other.bits.size
      and every i in 0..@bits.size { @bits[i] == other.bits[i] })

  if @family != other.family or @bits.size > other.bits.size { return false }

  // Neighbors differ in their last bits, so those are compared first.
  for i in reverse 0..@bits.size {
    if @bits[i] != other.bits[i] { return false }
  }

  true
}

// Two prefixes can only share an address if one is inside the other.
pub fn Prefix.overlaps(self, other: Prefix) -> Bool { @contains(other) or other.contains(self) }

// The upper half if `bit` is true, and otherwise the lower.
pub fn Prefix.half(self, bit: Bool) -> Prefix {
  require not @is_address()
  claim result.family == @family and result.bits == @bits + [bit]

  Prefix { family: @family, bits: @bits + [bit] }
}

// The prefix of this length that this one lies in.
pub fn Prefix.widened(self, length: Size) -> Prefix {
  require length <= @bits.size

  Prefix { family: @family, bits: @bits[..length] }
}

// The smallest prefix that has both this one and another of its family.
pub fn Prefix.shared_with(self, other: Prefix) -> Prefix {
  most = min(@bits.size, other.bits.size)
  var length: Size = 0
  while length < most and @bits[length] == other.bits[length] { length += 1 }
  @widened(length)
}

pub fn Prefix.first(self) -> Address { @padded(false) }

pub fn Prefix.last(self) -> Address { @padded(true) }

fn Prefix.padded(self, bit: Bool) -> Address {
  claim @contains(result)
  claim every i in @bits.size..@family.width { result.bits[i] == bit }

  Prefix { family: @family, bits: @bits + List.filled(@family.width - @bits.size, bit) }
}

// Whether one of the prefixes has all of `inner`.
pub fn covers(prefixes: [Prefix], inner: Prefix) -> Bool {
  prefixes.any(prefix => prefix.contains(inner))
}

// Whether one of the prefixes has some of `other`.
pub fn touches(prefixes: [Prefix], other: Prefix) -> Bool {
  prefixes.any(prefix => prefix.overlaps(other))
}

pub proof fn overlapping_is_sharing_an_address(a: Prefix, b: Prefix) {
  claim a.overlaps(b) == any address: Address { a.contains(address) and b.contains(address) }

  prove if a.contains(b) { a.contains(b.first()) and b.contains(b.first()) }
  prove if b.contains(a) { a.contains(a.first()) and b.contains(a.first()) }
}

pub proof fn touching_is_sharing_an_address(prefixes: [Prefix], other: Prefix) {
  require touches(prefixes, other)
  claim any address: Address { other.contains(address) and covers(prefixes, address) }

  if prefixes.first_where(prefix => prefix.overlaps(other)) is some(prefix) {
    overlapping_is_sharing_an_address(prefix, other)
  }
}
