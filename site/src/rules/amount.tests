import ./notation { read_prefix }

fn amount_of(text: Str, family: Family) -> Text {
  amount(text.words().list().map(word => read_prefix(word)), family)
}

expect amount_of("", :ipv6) == "0 addresses"
expect amount_of("192.0.2.1/32", :ipv4) == "1 address"
expect amount_of("198.18.0.0/22 192.0.2.0/24 2001:db8::/32", :ipv4) == "1,280 addresses"
expect amount_of("2001:db8::/32", :ipv6) == "65,536 × /48"
expect amount_of("2001:db8::/48 2001:db8:1::/64", :ipv6) == "65,537 × /64"

expect amount_of("::/1 8000::/128", :ipv6)
  == "170,141,183,460,469,231,731,687,303,715,884,105,729 addresses"
