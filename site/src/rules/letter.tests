import addr { Addr }
import ./form { Section }
import ./helpers { spots, today }
import ./samples { Sample }

expect not Letter(each(Sample.valley, Sample.island).form(today)).is_draft()

test "a blank letter lists what it needs" {
  expect spots(Sample.blank.form(today)) == [
    :line(:held, 0), :field(:holder_name), :field(:holder_asn), :field(:carrier_name),
    :field(:carrier_asn), :field(:signer),
  ]
}

// None of these puts any ink before a note's first word.
table Indent | text: Str {
  nothing    | ""
  spaces     | "  "
  tab        | "\t"
  wide       | "\u{a0}\u{3000}"
  invisible  | "\u{feff}\u{200b} \u{200e}"
}

fn spellings(address: Addr) -> List<Text> {
  bytes = address.bytes()
  in_full = bytes.chunks(2).map(pair => "{pair[0].hex(2)}{pair[1].hex(2)}").join(":")
  match address {
    :v4(_) => ["{address}", "{address}:179", "0000:0000:0000:0000:0000:ffff:{address}"]
    :v6(_, _) => ["{address}", "{address}".upper_ascii(), in_full]
  }
}

fn with_note(section: Section, note: Str) -> Form {
  var form = Sample.valley.form(today)
  form.lines(section)[1].note = note
  form
}

test "a note that begins with any address is one thing to fix, and its line still counts" (
  address: Addr,
  indent: Indent,
  section: Section,
  pick: u8,
) {
  (plain, spelled) = (Letter(with_note(section, "")), spellings(address))
  text = spelled[Int(pick) % spelled.size]
  for ending in [
    "", " Clinic", "\tClinic", "/24", "/129", "/", "-{text}", "–{text}", " - {text}", "..{text}",
    ", theirs", ".", ". Clinic", ": Clinic", ":Clinic", ";", "%eth0", "\u{a0}Café",
  ] {
    letter = Letter(with_note(section, "{indent.text}{text}{ending}"))
    expect letter.problems.map(problem => problem.spot) == [:note(section, 1)]
    expect letter.grant.held == plain.grant.held and letter.grant.withheld == plain.grant.withheld
  }
}

test "an address later in a note is nothing to fix" (address: Addr, section: Section) {
  for text in spellings(address) {
    for start in ["via ", "(", "24 ", "é"] {
      expect spots(with_note(section, "{start}{text}")) == []
    }
  }
}

test "nor is a note that only looks like an address at first" {
  note = each(
    "198.18.9",
    "198.18.9/24",
    "198.18.9.256",
    "198.18.9.1234",
    "1.3.6.1.4.1",
    "1.2.3.4b firmware",
    "2001:db8",
    "2001:db8::12345",
    "1:2:3:4:5:6:7:8:9",
    "00:1b:44:11:3a:b7",
    "Face::Book",
    "Cafe: 2",
  )
  expect spots(with_note(each(Section.all), note)) == []
}
