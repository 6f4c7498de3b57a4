import ./notation { range_text }

fn named(note: Str) -> Text { ranges_named(note).map(range_text).join(", ") }

test named {
  ""                                         => ""
  "Rack 4/12, v1.2, 09:30, 00:1b:44:11:3a:b7" => ""
  "192.0.2.9/24."                            => "192.0.2.0/24"
  "::/129 and 192.0.2.0/33"                  => "::/128, 192.0.2.0/32"
  "192.0.2.0/99999999999999999999999"        => "192.0.2.0/32"
  "192.0.2.0/25/192.0.2.128/26"              => "192.0.2.0/25, 192.0.2.128/26"
  "port 192.0.2.1:179, or [2001:db8::1]:179" => "192.0.2.1/32, 2001:db8::1/128"
  "2001:DB8::1:Bolt"                         => "2001:db8::1/128"
  "réservée:2001:db8:5::/48"                 => "2001:db8:5::/48"
  "除192.0.2.0/24以外"                       => "192.0.2.0/24"

  // Only two addresses of one family are joined by a dash.
  "192.0.2.9-192.0.2.1"                      => "192.0.2.1 – 192.0.2.9, 192.0.2.9/32, 192.0.2.1/32"
  "192.0.2.1 - 2001:db8::1"                  => "192.0.2.1/32, 2001:db8::1/128"
  "192.0.2.1 - old - 192.0.2.9"              => "192.0.2.1/32, 192.0.2.9/32"
  "192.0.2.0/26 - 192.0.2.128/26"            => "192.0.2.0/26, 192.0.2.128/26"

  // These are the limit that README.md gives.
  "v192.0.2.0 é192.0.2.0 192.0.2.0b 192.0.2.256 1192.0.2.0 192.0.2.01" => ""
  "1.192.0.2.0 192.0.2.0.1"                  => ""
  "v2001:db8::x 2001:db8::12345"             => ""
  "::ffff:192.0.2.1"                         => "::ffff:192.0.2.1/128"
  "add:2001:db8:5::"                         => "add:2001:db8:5::/128"
  "ffff:ffff:ffff:ffff:ffff:ffff:255.255.255.255" => "ffff{":ffff".repeat(7)}/128"
}

test "an address is found whole, and no part of it is taken for another" (address: Addr) {
  host = from_addr(address)
  for text in ["{address}", "{address}".upper_ascii()] {
    expect ranges_named(text) == [Range { first: host, last: host }]
  }
}

test "any note can be searched, and words before an address don't hide it" (words: Text) {
  expect named("{words} not 192.0.2.0/24").ends_with("192.0.2.0/24")
}
