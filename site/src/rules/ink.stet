// What of a text can be seen on paper, which spaces and invisible characters can't.
import unicode

// Whether printing the text would put any ink on the paper.
pub spec fn can_be_seen(text: Str) -> Bool {
  any code in utf8_chars(text) {
    code > 0x20
      and not (0x7f <= code <= 0x9f)
      and not is_blank_char(code)
      and not unicode.is_default_ignorable_spec(code)
  }
}

pub fn is_visible(text: Str) -> Bool {
  claim result == can_be_seen(text)

  for char in text.chars {
    if has_ink(char) { return true }
  }

  false
}

// The text without the spaces and invisible characters at its ends.
pub fn inked(text: Str) -> Str { unicode.trim_where(text, char => not has_ink(char)) }

fn has_ink(char: Char) -> Bool {
  is_control = Int(char) is 0..=0x1f | 0x7f..=0x9f
  not (is_control or char.is_space() or unicode.is_default_ignorable(char))
}
