// Says how much address space some prefixes have.
import big { Nat }
import ./prefix { Family, Prefix }

// The prefixes mustn't overlap. Those of the other family are left out.
pub fn amount(prefixes: [Prefix], family: Family) -> Text {
  var addresses = Nat.zero()
  for piece in prefixes {
    if piece.family != family { continue }
    addresses = addresses.add(Nat.from_u64(1).shl(family.width - piece.length()))
  }

  // Engineers count IPv6 in sites or in subnets, so use the largest unit that comes out even.
  if family == :ipv6 and not addresses.is_zero() {
    for unit in [48, 64] {
      host_bits = family.width - unit
      if addresses.low_bits(host_bits).is_zero() {
        return "{with_commas(addresses.shr(host_bits))} × /{unit}"
      }
    }
  }

  if addresses == Nat.from_u64(1) { "1 address" } else { "{with_commas(addresses)} addresses" }
}

fn with_commas(number: Nat) -> Text {
  digits = number.decimal()
  var text = ""
  for at, digit in digits.bytes {
    if at > 0 and (digits.size - at) % 3 == 0 { text.push(',') }
    text.push(digit)
  }

  text
}
