part of notation

// A prefix has a slash, and two addresses with a dash between them don't. So no text is both.
proof fn ends_have_no_slash(text: Str) {
  claim if text.replace("–", "-").cut('-') is (front, some(back))
      and addr.parse_spec(unicode.trim(front)) is not none
      and addr.parse_spec(unicode.trim(back)) is not none {
    not front.has('/') and not unicode.trim(text).has('/')
  }

  replacing_keeps_a_slash(text)
  if text.replace("–", "-").cut('-') is (front, some(back)) { an_address_has_no_slash(front) }
}

proof fn an_address_has_no_slash(text: Str) {
  claim if addr.parse_spec(unicode.trim(text)) is not none { not text.has('/') }
}

proof fn replacing_keeps_a_slash(text: [u8]) {
  claim if text.has('/') { text.replace("–", "-").has('/') }
  decreases text.size

  if text.find_bytes("–") is some(at) { replacing_keeps_a_slash(text[at + "–".size..]) }
}
