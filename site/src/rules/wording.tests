import ./form { Form, Line }
import ./helpers { form_of, form_with_two_ranges, grant_of, today }
import ./samples { Sample }

test "the schedule says how each prefix may be announced" {
  rows = entries(grant_of("198.18.0.0/22", "198.18.3.0/25"))
  expect rows.map(row => "{row.number} {row.prefix}: {row.terms}") == [
    "7.1 198.18.0.0/23: /23 to /24",
    "7.2 198.18.2.0/24: /24 only",
    "7.3 198.18.3.128/25: no, too small",
  ]
}

test "totals count an address once, and only if it's held" {
  grant = grant_of("198.18.0.0/22 198.18.1.0/24", "198.18.3.0-198.18.4.255 198.18.3.0/25")
  expect totals(grant)
    == ["IPv4: 1,024 addresses held, less 256 addresses withheld, leaves 768 addresses."]
}

test "a line that can't be read is quoted, and takes no number" {
  letter = Letter(form_of(["198.18.0.0/22"], ["198.18.1.0/23", "", "198.18.2.0/24"]))
  expect withheld_items(letter)
    == [Item { number: "6.1", text: "198.18.2.0/24", note: "", amount: "256 addresses" }]
  expect unread_lines(letter, :withheld)
    == ["“198.18.1.0/23” can't be used as written, and isn't counted as withheld."]
}

test "a note stays with its own line, when others are left out" {
  lines: List<Line> = [
    Line { text: "198.18.1.0/23", note: "Misaligned" },
    Line { text: "198.18.2.0/24", note: "North" },
    Line {},
    Line { text: "198.18.3.0/24", note: "South" },
  ]
  letter = Letter(Form { held: lines, withheld: lines[1..] })
  for items in [held_items(letter), withheld_items(letter)] {
    expect items.map(item => "{item.text} {item.note}")
      == ["198.18.2.0/24 North", "198.18.3.0/24 South"]
  }
}

test "the letter only says that nothing is withheld if nothing was entered" {
  expect wording(Letter(form_of(["192.0.2.0/24"], [""])), :withheld) == "No range is withheld."
  expect wording(Letter(form_of(["192.0.2.0/24"], ["x"])), :withheld).starts_with("No route may")
}

test "the term and the origin follow the form" {
  letter = Letter(Sample.island.form(today))
  expect wording(letter, :term)
    == "This letter is in force from 8 January 2027 until the Holder revokes it in writing."
  expect wording(letter, :authority).ends_with("with AS64505 as their only origin.")
}

test "an IPv6 entry is measured in its own units, against its own limit" {
  expect entries(grant_of("2001:db8::/44", "")) == [
    Entry {
      number: "7.1",
      prefix: "2001:db8::/44",
      span: "2001:db8:: – 2001:db8:f:ffff:ffff:ffff:ffff:ffff",
      amount: "16 × /48",
      terms: "/44 to /48",
      is_too_small: false,
    },
  ]
}

test "clause 9 has no parentheses if the earlier letter had no reference" {
  earlier = Form { ..helpers.form_in_force(), reference: each("", " ", "\u{200b}") }
  expect wording(Letter(helpers.form_in_force(), earlier: earlier), :replaced)
    == "From its first day, this letter replaces and revokes the letter dated 1 June 2026."
}

test "an origin has changed just if its number has" {
  earlier = Letter(helpers.form_in_force())
  var form = helpers.form_in_force()
  form.holder.asn = "64500"
  expect changed_terms(earlier, Letter(form)) == []
  form.holder.asn = "64501"
  expect changed_terms(earlier, Letter(form)) == ["The origin changes from AS64500 to AS64501."]
  form.carrier.asn = "64500"
  expect changed_terms(earlier, Letter(Form { ..form, origin: :carrier })) == []
}

test "the signature's sentence has no parentheses if there's no reference" {
  form = Form { ..form_with_two_ranges(), reference: each("", " ", "\u{200b}") }
  expect wording(Letter(form), :signature)
    == "I am authorized to sign for Holder Net this letter to Carrier Net, dated 8 January 2027."
}

test "a draft's signature shows what's missing" {
  expect wording(Letter(Form {}), :signature)
    == "I am authorized to sign for ________ this letter to ________, dated ________."
}

test "a replacement's signature has its own date and reference" {
  letter = Letter(
    Form { ..form_with_two_ranges(), issued: "2027-03-01", reference: "LOA 18" },
    earlier: form_with_two_ranges(),
  )
  expect Clause.signature.number_in(letter) == 10
  expect wording(letter, :signature).ends_with("dated 1 March 2027 (reference LOA 18).")
  expect wording(letter, :replaced).ends_with("dated 8 January 2027 (reference LOA 17).")
}
