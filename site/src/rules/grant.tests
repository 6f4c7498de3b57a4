import ./helpers { grant_of }
import ./notation { prefix_text, read_prefix }

test "one customer's range breaks a block into several prefixes" {
  grant = grant_of("2001:db8::/46 198.18.0.0/21", "198.18.5.0/24 2001:db8:1::/48")
  expect grant.prefixes.map(prefix_text)
    == ["198.18.0.0/22", "198.18.4.0/24", "198.18.6.0/23", "2001:db8::/48", "2001:db8:2::/47"]
}

test "each route gets its own reason" {
  grant = grant_of("198.18.0.0/21 2001:db8::/32", "198.18.7.255/32 198.18.5.0/24")
  expect grant.rule(read_prefix("198.18.0.0/22")) == :permitted(0)
  expect grant.rule(read_prefix("198.18.4.0/24")) == :permitted(1)
  expect grant.rule(read_prefix("198.18.4.0/25")) == :too_small(1)
  expect grant.rule(read_prefix("198.18.4.0/23")) == :withheld(1)
  expect grant.rule(read_prefix("198.18.7.0/24")) == :withheld(0)
  expect grant.rule(read_prefix("198.18.8.0/24")) == :not_held
  expect grant.rule(read_prefix("2001:db8::/31")) == :not_held
  expect grant.rule(read_prefix("2001:db8::/48")) is :permitted(_)
  expect grant.rule(read_prefix("2001:db8::/49")) is :too_small(_)
}

test "a route may span two blocks" {
  grant = grant_of("192.0.2.0/25 192.0.2.128/25", "")
  expect grant.rule(read_prefix("192.0.2.0/24")) == :permitted(0)
  expect grant.stranded().is_empty()
}

test "leftovers that are too small are still listed" {
  grant = grant_of("198.18.0.0/23", "198.18.1.64-198.18.1.191")
  expect grant.prefixes.map(prefix_text) == ["198.18.0.0/24", "198.18.1.0/26", "198.18.1.192/26"]
  expect grant.stranded().map(prefix_text) == ["198.18.1.0/26", "198.18.1.192/26"]
}
