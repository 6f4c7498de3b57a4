import ./form { Form, Section }
import ./helpers { spots, today }
import ./letter { Letter }
import ./notation { range_text }
import ./samples { Sample }

fn named(note: Str) -> Text { ranges_named(note).map(range_text).join(", ") }

test named {
  ""                                         => ""
  "Rack 4/12, v1.2, 09:30, 00:1b:44:11:3a:b7" => ""
  "192.0.2.9/24."                            => "192.0.2.0/24"
  "::/129 and 192.0.2.0/33"                  => "::/128, 192.0.2.0/32"
  "192.0.2.0/99999999999999999999999"        => "192.0.2.0/32"
  "192.0.2.0/25/192.0.2.128/26"              => "192.0.2.0/25, 192.0.2.128/26"
  "port 192.0.2.1:179, or [2001:db8::1]:179" => "192.0.2.1/32, 2001:db8::1/128"
  "2001:DB8::1:Bolt"                         => "2001:db8::1/128"
  "réservée:2001:db8:5::/48"                 => "2001:db8:5::/48"
  "除192.0.2.0/24以外"                       => "192.0.2.0/24"

  // Only two addresses of one family are joined by a dash.
  "192.0.2.9-192.0.2.1"                      => "192.0.2.1 – 192.0.2.9, 192.0.2.9/32, 192.0.2.1/32"
  "192.0.2.1 - 2001:db8::1"                  => "192.0.2.1/32, 2001:db8::1/128"
  "192.0.2.1 - old - 192.0.2.9"              => "192.0.2.1/32, 192.0.2.9/32"
  "192.0.2.0/26 - 192.0.2.128/26"            => "192.0.2.0/26, 192.0.2.128/26"

  // These are the limit that README.md gives.
  "v192.0.2.0 é192.0.2.0 192.0.2.0b 192.0.2.256 1192.0.2.0 192.0.2.01" => ""
  "1.192.0.2.0 192.0.2.0.1"                  => ""
  "v2001:db8::x 2001:db8::12345"             => ""
  "::ffff:192.0.2.1"                         => "::ffff:192.0.2.1/128"
  "add:2001:db8:5::"                         => "add:2001:db8:5::/128"
  "ffff:ffff:ffff:ffff:ffff:ffff:255.255.255.255" => "ffff{":ffff".repeat(7)}/128"
}

test "an address is found whole, and no part of it is taken for another" (address: Addr) {
  host = from_addr(address)
  for text in ["{address}", "{address}".upper_ascii()] {
    expect ranges_named(text) == [Range { first: host, last: host }]
  }
}

test "any note can be searched, and words before an address don't hide it" (words: Text) {
  expect named("{words} not 192.0.2.0/24").ends_with("192.0.2.0/24")
}

// Whether the note begins with an address, and what it names.
fn by_both_rules(note: Str) -> (Bool, Text) { (begins_with_address(note), named(note)) }

test by_both_rules {
  "198.18.9.0"        => (true, "198.18.9.0/32")
  "198.18.9.0以外"    => (true, "198.18.9.0/32")
  "198.18.9.0b"       => (false, "")
  "198.18.9.0.1"      => (false, "")
  "198.18.9.0é"       => (true, "")
  "198.18.9.0٣"       => (true, "")
  "2001:db8::1.5"     => (false, "2001:db8::1/128")
  "2001:db8::1:12345" => (false, "2001:db8::1/128")
  "see 198.18.9.0"    => (false, "198.18.9.0/32")
}

// None of these puts any ink before a note's first word.
table Indent | text: Str {
  nothing    | ""
  spaces     | "  "
  tab        | "\t"
  wide       | "\u{a0}\u{3000}"
  invisible  | "\u{feff}\u{200b} \u{200e}"
}

fn spellings(address: Addr) -> List<Text> {
  bytes = address.bytes()
  in_full = bytes.chunks(2).map(pair => "{pair[0].hex(2)}{pair[1].hex(2)}").join(":")
  match address {
    :v4(_) => ["{address}", "{address}:179", "0000:0000:0000:0000:0000:ffff:{address}"]
    :v6(_, _) => ["{address}", "{address}".upper_ascii(), in_full]
  }
}

fn with_note(section: Section, note: Str) -> Form {
  var form = Sample.valley.form(today)
  form.lines(section)[1].note = note
  form
}

test "a note that begins with any address is one thing to fix, and its line still counts" (
  address: Addr,
  indent: Indent,
  section: Section,
  pick: u8,
) {
  (plain, spelled) = (Letter(with_note(section, "")), spellings(address))
  text = spelled[Int(pick) % spelled.size]
  for ending in [
    "", " Clinic", "\tClinic", "/24", "/129", "/", "-{text}", "–{text}", " - {text}", "..{text}",
    ", theirs", ".", ". Clinic", ": Clinic", ":Clinic", ";", "%eth0", "\u{a0}Café",
  ] {
    letter = Letter(with_note(section, "{indent.text}{text}{ending}"))
    expect letter.problems.map(problem => problem.spot) == [:note(section, 1)]
    expect letter.grant.held == plain.grant.held and letter.grant.withheld == plain.grant.withheld
  }
}

test "an address later in a note is nothing to fix" (address: Addr, section: Section) {
  for text in spellings(address) {
    for start in ["via ", "(", "24 ", "é"] {
      expect spots(with_note(section, "{start}{text}")) == []
    }
  }
}

test "nor is a note that only looks like an address at first" {
  note = each(
    "198.18.9",
    "198.18.9/24",
    "198.18.9.256",
    "198.18.9.1234",
    "1.3.6.1.4.1",
    "1.2.3.4b firmware",
    "2001:db8",
    "2001:db8::12345",
    "1:2:3:4:5:6:7:8:9",
    "00:1b:44:11:3a:b7",
    "Face::Book",
    "Cafe: 2",
  )
  expect spots(with_note(each(Section.all), note)) == []
}
