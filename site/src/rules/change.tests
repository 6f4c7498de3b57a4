test "a mark or a margin with nothing after it isn't a note" {
  expect not is_whole_lines(each("", "\r\n", "#", "/20\t", "\t/20", "/20 # ", "/20\t\r\n\r\n"))
}

test "a note with no addresses is still a line" {
  expect is_whole_lines("# Acme") and pasted_lines("# Acme") == [Line { note: "Acme" }]
}
