import ./helpers { grant_of }
import ./notation { prefix_text, read_prefix }

fn drawn(held: Str, withheld: Str) -> List<(Text, Ruling)> {
  grant = grant_of(held, withheld)
  stretches(grant, grant.held[0]).map(stretch => (prefix_text(stretch.part), stretch.ruling))
}

fn enlarged(held: Str, withheld: Str) -> List<Text> {
  grant = grant_of(held, withheld)
  supplement(grant, grant.held[0]).details.map(prefix_text)
}

test "a ruler runs through the block in order" {
  expect drawn("198.18.0.0/23", "198.18.1.64/26 198.18.1.0/26") == [
    ("198.18.0.0/24", :permitted(0)),
    ("198.18.1.0/26", :withheld(1)),
    ("198.18.1.64/26", :withheld(0)),
    ("198.18.1.128/25", :too_small(1)),
  ]
}

test "a small block is plain if it can be announced with its neighbor" {
  expect drawn("192.0.2.0/25 192.0.2.128/25", "") == [("192.0.2.0/25", :permitted(0))]
  expect drawn("192.0.2.0/25", "") == [("192.0.2.0/25", :too_small(0))]
}

test "a part's place is its share of the ruler" {
  block = read_prefix("198.18.0.0/21")
  expect place(read_prefix("198.18.5.0/24"), block) == Place { start: 62.5, width: 12.5 }
  expect place(read_prefix("198.18.0.0/15"), block) == Place { start: 0.0, width: 100.0 }
}

expect divisions(read_prefix("192.0.2.0/31"), 2).map(prefix_text)
  == ["192.0.2.0/32", "192.0.2.1/32"]

test "only fine hatching is enlarged, with its neighbors" {
  expect enlarged("198.18.0.0/19", "198.18.5.0/24").is_empty()
  expect enlarged("198.18.0.0/18", "198.18.5.0/24") == ["198.18.0.0/21"]
  expect enlarged("2001:db8::/32", "2001:db8:1::/48 2001:db8:9::/48 2001:db8:ffff::/48")
    == ["2001:db8::/44", "2001:db8:fff8::/45"]
}

test "a sliver of permission between hatching is enlarged until it can be read" {
  withheld = "2001:db8::-2001:db8:4:ffff:ffff:ffff:ffff:ffff 2001:db8:6::-2001:db9::"
  expect enlarged("2001:db8::/32", withheld).has("2001:db8::/45")
}

test "a block isn't its own enlargement" {
  withheld = List.filled_by(8, at => "198.18.{at * 8 + 1}.0/24").join(" ")
  expect enlarged("198.18.0.0/18", withheld) == ["198.18.0.0/19", "198.18.32.0/19"]
}
