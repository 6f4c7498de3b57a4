expect groups("2001:db8::/32") == ["2001:", "db8::/32"]
expect groups("198.18.0.0 – 198.18.0.7") == ["198.18.0.0 ", "– ", "198.18.0.7"]
expect groups("65,536 × /48") == ["65,", "536 ", "× /48"]

test "the groups are the whole text, cut only after a space, a colon or a comma" (text: Text) {
  found = groups(text)
  expect found.join("") == text
  for group in found[..found.size - 1] { expect group[group.size - 1] is ' ' | ':' | ',' }
}
