part of notation

// A dash is what tells a first and last address from a prefix. These lemmas show that it can.
proof fn a_dash_is_not_blank(text: Str) {
  claim if text.is_blank() { text.replace("–", "-") == text and not text.has('-') }

  if text.find_bytes("–") is some(at) { utf8_chars_cut(text, at) }
}

// A prefix has a slash, and two addresses with a dash between them don't. So no text is both.
proof fn ends_have_no_slash(text: Str) {
  claim if sides_of_dash(text) is some((front, back))
      and addr.parse_spec(unicode.trim(front)) is not none
      and addr.parse_spec(unicode.trim(back)) is not none {
    not front.has('/') and not unicode.trim(text).has('/')
  }

  replacing_keeps_a_slash(text)
  if sides_of_dash(text) is some((front, back)) { an_address_has_no_slash(front) }
}

proof fn an_address_has_no_slash(text: Str) {
  claim if addr.parse_spec(unicode.trim(text)) is not none { not text.has('/') }
}

proof fn replacing_keeps_a_slash(text: [u8]) {
  claim if text.has('/') { text.replace("–", "-").has('/') }
  decreases text.size

  if text.find_bytes("–") is some(at) { replacing_keeps_a_slash(text[at + "–".size..]) }
}
