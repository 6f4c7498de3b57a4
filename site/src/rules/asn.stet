// Autonomous system numbers.

// RFC 7607 reserves the lowest number, and RFC 7300 the highest.
pub type Asn = Int where 1 <= it <= 4_294_967_294

// Reads "AS64500" or "64500".
pub fn read_asn(text: Str) -> Asn? {
  claim every number: Asn {
    if text == "{number}" or text == "AS{number}" { result == number }
  }

  upper = text.trim().upper_ascii()
  digits = upper.strip_prefix("AS") else upper
  Asn.of(try digits.trim().parse_digits(10))
}

expect read_asn(" as 64500 ") == 64500
expect read_asn("4294967294") == 4_294_967_294
expect read_asn(each("", "AS", "AS0", "-5", "1.10", "4294967295", "AS64500x")) is none
