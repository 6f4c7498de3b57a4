import ./helpers { grant_of }

test "the schedule says how each prefix may be announced" {
  rows = entries(grant_of("198.18.0.0/22", "198.18.3.0/25"))
  expect rows.map(row => "{row.number} {row.prefix}: {row.terms}") == [
    "7.1 198.18.0.0/23: /23 to /24",
    "7.2 198.18.2.0/24: /24 only",
    "7.3 198.18.3.128/25: no, too small",
  ]
}

test "an IPv6 entry is measured in its own units, against its own limit" {
  expect entries(grant_of("2001:db8::/44", "")) == [
    Entry {
      number: "7.1",
      prefix: "2001:db8::/44",
      span: "2001:db8:: – 2001:db8:f:ffff:ffff:ffff:ffff:ffff",
      amount: "16 × /48",
      terms: "/44 to /48",
      is_too_small: false,
    },
  ]
}

test "totals count an address once, and only if it's held" {
  grant = grant_of("198.18.0.0/22 198.18.1.0/24", "198.18.3.0-198.18.4.255 198.18.3.0/25")
  expect totals(grant)
    == ["IPv4: 1,024 addresses held, less 256 addresses withheld, leaves 768 addresses."]
}
