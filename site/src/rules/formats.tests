import ./helpers { form_of }

fn lines_of(format: Format) -> List<Text> {
  text = written(Letter(form_of(["198.18.0.0/22"], ["198.18.3.0/25"])), format) else ""
  text.lines().map(line => "{line}")
}

expect lines_of(:cisco) == [
  "! Apply LOA-adac6049 to the session, in place of any earlier letter's lists.",
  "ip prefix-list LOA-adac6049 permit 198.18.0.0/23 le 24",
  "ip prefix-list LOA-adac6049 permit 198.18.2.0/24",
  "ip prefix-list LOA-adac6049 deny 0.0.0.0/0 le 32",
  "ipv6 prefix-list LOA-adac6049 deny ::/0 le 128",
]

expect lines_of(:junos) == [
  "# Apply LOA-adac6049 to the session, in place of any earlier letter's policy.",
  "set policy-options policy-statement LOA-adac6049 term ipv4 from route-filter 198.18.0.0/23 upto /24",
  "set policy-options policy-statement LOA-adac6049 term ipv4 from route-filter 198.18.2.0/24 exact",
  "set policy-options policy-statement LOA-adac6049 term ipv4 then accept",
  "set policy-options policy-statement LOA-adac6049 then reject",
]

expect lines_of(:text).filter(line => line.starts_with("  ")) == [
  "  5.1  198.18.0.0/22",
  "  6.1  198.18.3.0/25",
  "  7.1  198.18.0.0/23         may announce: /23 to /24",
  "  7.2  198.18.2.0/24         may announce: /24 only",
  "  7.3  198.18.3.128/25       may announce: no, too small",
  "  IPv4: 1,024 addresses held, less 128 addresses withheld, leaves 896 addresses.",
  "  Imogen Okafor",
  "  Network Engineer",
  "  noc@aldervalley.example",
]

test "the plain text has every clause's wording under its heading" {
  letter =
    Letter(form_of(["198.18.0.0/22"], []), earlier: each(none, some(helpers.form_in_force())))
  text = plain_text(letter)
  for at, clause in clauses(letter) {
    expect text.contains("\n{at + 1}. {clause.title.upper_ascii()}\n{wording(letter, clause)}")
  }

  expect clauses(letter).size == if letter.earlier is none { 9 } else { 10 }
}

test "an IPv6 filter has the IPv6 limit" {
  grant = helpers.grant_of("2001:db8::/32", "")
  expect cisco.text(cisco.rules_for(grant), filter_name(grant)).lines()[2]
    == "ipv6 prefix-list LOA-d21a2e6a permit 2001:db8::/32 le 48"
  expect junos.text(junos.terms_for(grant), filter_name(grant)).lines()[1]
    == "set policy-options policy-statement LOA-d21a2e6a term ipv6 from route-filter 2001:db8::/32 upto /48"
}

test "the plain text has clause 9's empty lists, and a sentence for each changed term" {
  earlier = helpers.form_in_force()
  var form = copy earlier
  form.origin = :carrier
  form.limits.ipv4 = 25
  form.limits.ipv6 = 44
  expect particulars(Letter(form, earlier: earlier), :replaced) == [
    "Withdrawn: None",
    "Added: None",
    "No longer whole: None",
    "The origin changes from AS64500 to AS64510.",
    "The smallest piece in IPv4 changes from /24 to /25.",
    "The smallest piece in IPv6 changes from /48 to /44.",
  ]
}

expect plain_text(Letter(helpers.form_with_two_ranges())).contains(
  "I am authorized to sign for Holder Net this letter to Carrier Net, dated 8 January 2027 (reference LOA 17)."
)
