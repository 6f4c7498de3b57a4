import ./helpers { Dash }
import ./model { Gap, net_around, width_of }

expect read_prefix(" 128.0.0.0/2 ") == Prefix { family: :ipv4, bits: [true, false] }
expect prefix_text(read_prefix("0.0.0.0/0")) == "0.0.0.0/0"
expect prefix_text(read_prefix("2001:0DB8:0::/32")) == "2001:db8::/32"

expect read_prefix(" ") fails :blank
expect read_prefix("192.0.2.0") fails :no_length(:ipv4)
expect read_prefix("198.18.5.0/22") fails :misaligned(_, _)
expect read_prefix("2001:db8::1/64") fails :misaligned(_, _)
expect read_prefix("2001:db8::/129") fails :bad_length(:ipv6)

test "an address is never completed or reinterpreted" {
  text = each("10/8", "192.0.2/24", "192.0.02.0/24", "192.0.256.0/24", "192.0.2.0 /24", "1::2::/32")
  expect read_prefix(text) fails :bad_address(_)
}

test "a length is plain digits that fit the family" {
  length = each("", "33", "024", "+24", "-1", " 24", "24/24", "24x", "99999999999999999999999")
  expect read_prefix("192.0.2.0/{length}") fails :bad_length(:ipv4)
}

test "prefixes are read and written as the standard library does" (address: Addr, length: u8) {
  net = addr.Net.new(address, length % 129) else return
  prefix = read_prefix("{net}")
  expect prefix_text(prefix) == "{net}"
  expect address_text(prefix.last()) == "{net.last()}"
  if net.first != address {
    expect read_prefix("{address}/{net.prefix_length}") fails :misaligned(_, _)
  }
}

expect range_text(read_range("192.0.2.10-192.0.2.20")) == "192.0.2.10 – 192.0.2.20"
expect range_text(read_range("192.0.2.0 – 192.0.2.127")) == "192.0.2.0/25"

expect read_range("192.0.2.10 - 192.0.2.20").pieces().map(prefix_text)
  == ["192.0.2.10/31", "192.0.2.12/30", "192.0.2.16/30", "192.0.2.20/32"]

test "a range has the ends that were typed, if they're in order" (a: Addr, b: Addr, dash: Dash) {
  text = "{a}{dash.text}{b}"
  if (a is :v4(_)) != (b is :v4(_)) {
    expect read_range(text) fails :mixed_families
  } else if b.is_before(a) {
    expect read_range(text) fails :backward(_, _)
  } else {
    range = read_range(text)
    expect address_text(range.first) == "{a}" and address_text(range.last) == "{b}"
    expect read_range(range_text(range)) == range
  }
}

test "no part of a range is dropped or filled in" {
  text = each(
    "192.0.2.1 -",
    "- 192.0.2.9",
    "192.0.2.1 -- 192.0.2.9",
    "192.0.2.1 - 192.0.2.5 – 192.0.2.9",
    "192.0.2.0/25 - 192.0.2.255",
    "192.0.2.0 - 192.0.2.128/25",
    "192.0.2.1 - 192.0.2.5, 192.0.2.9",
    "192.0.2.1 192.0.2.9",
    "2001:db8::1-ff",
  )
  expect read_range(text) fails :bad_address(_)
  expect read_block(text) fails _
}

expect read_range("192.0.2.20 - 192.0.2.10") fails :backward(_, _)
expect read_range("192.0.2.0 - 2001:db8::") fails :mixed_families
expect read_range("192.0.2.10-20") fails :bad_address("20")
expect read_range("192.0.2.64/25") fails :misaligned(_, _)

// Text that's copied from an email often has no-break spaces around it.
expect range_text(read_range("192.0.2.0/24\u{a0}")) == "192.0.2.0/24"
expect range_text(read_range("192.0.2.0\u{a0}-\u{a0}192.0.2.255")) == "192.0.2.0/24"

test "a block is the same whichever way it's typed" (address: Addr, length: u8, dash: Dash) {
  net = net_around(address, length % (width_of(address) + 1))
  block = read_prefix("{net}")
  expect read_block("{net}") == block
  expect read_block("{net.first}{dash.text}{net.last()}") == block
}

test "a block's ends are never rounded" (address: Addr, length: u8, dash: Dash) {
  net = net_around(address, length % (width_of(address) + 1))
  for first in around(net.first) {
    for last in around(net.last()) {
      text = "{first}{dash.text}{last}"
      if last.is_before(first) {
        expect read_block(text) fails :backward(_, _)
      } else if (Gap { first, last }).nets() is [whole] {
        expect prefix_text(read_block(text)) == "{whole}"
      } else {
        expect read_block(text) fails :not_one_prefix(_)
      }
    }
  }
}

fn around(address: Addr) -> List<Addr> {
  [address.previous(), some(address), address.next()].filter_map(it => it)
}

expect prefix_text(read_block("0.0.0.0 - 255.255.255.255")) == "0.0.0.0/0"
expect prefix_text(read_block("::-FFFF{":ffff".repeat(7)}")) == "::/0"
expect prefix_text(read_block(" 192.0.2.7 - 192.0.2.7 ")) == "192.0.2.7/32"

// This has as many addresses as a /23, but doesn't start where one can.
expect read_block("198.18.1.0 - 198.18.2.255") fails :not_one_prefix(_)
expect read_block("0.0.0.0 - ::ffff:ffff") fails :mixed_families

test "a mistake in a prefix is the same in a block, even if it has a dash" {
  text = each("", "192.0.2.0", "192.0.2.1/24", "192.0.2.0/-1", "192.0.2.0/24 – North", "10/8 - x")
  _ = read_prefix(text) catch expected {
    _ = read_block(text) catch found {
      expect found == expected
      return
    }
  }

  panic("both refuse it")
}
