test "a mark or a margin with nothing after it isn't a note" {
  expect not is_whole_lines(each("", "\r\n", "#", "/20\t", "\t/20", "/20 # ", "/20\t\r\n\r\n"))
}

test "a note with no addresses is still a line" {
  expect is_whole_lines("# Acme") and pasted_lines("# Acme") == [Line { note: "Acme" }]
}

test "a word processor's line break ends a row" {
  expect pasted_lines("198.18.1.0/24 # Acme\u{b}198.18.2.0/24 # Bolt")
    == [Line { text: "198.18.1.0/24", note: "Acme" }, Line { text: "198.18.2.0/24", note: "Bolt" }]
}

test "each of Unicode's line breaks ends a row, whether or not it has a note" {
  line_break = each("\n", "\r", "\r\n", "\u{b}", "\u{c}", "\u{85}", "\u{2028}", "\u{2029}")
  row = each("192.0.2.0/24", "192.0.2.0/24\tAcme")
  expect pasted_lines("{row}{line_break}::/0").map(line => line.text) == ["192.0.2.0/24", "::/0"]
}
