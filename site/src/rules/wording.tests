import ./form { Form }
import ./helpers { form_of, form_with_two_ranges, today }
import ./samples { Sample }

test "the letter only says that nothing is withheld if nothing was entered" {
  expect wording(Letter(form_of(["192.0.2.0/24"], [""])), :withheld) == "No range is withheld."
  expect wording(Letter(form_of(["192.0.2.0/24"], ["x"])), :withheld).starts_with("No route may")
}

test "the term and the origin follow the form" {
  letter = Letter(Sample.island.form(today))
  expect wording(letter, :term)
    == "This letter is in force from 8 January 2027 until the Holder revokes it in writing."
  expect wording(letter, :authority).ends_with("with AS64505 as their only origin.")
}

test "clause 9 has no parentheses if the earlier letter had no reference" {
  earlier = Form { ..helpers.form_in_force(), reference: each("", " ", "\u{200b}") }
  expect wording(Letter(helpers.form_in_force(), earlier: earlier), :replaced)
    == "From its first day, this letter replaces and revokes the letter dated 1 June 2026."
}

test "the signature's sentence has no parentheses if there's no reference" {
  form = Form { ..form_with_two_ranges(), reference: each("", " ", "\u{200b}") }
  expect wording(Letter(form), :signature)
    == "I am authorized to sign for Holder Net this letter to Carrier Net, dated 8 January 2027."
}

test "a draft's signature shows what's missing" {
  expect wording(Letter(Form {}), :signature)
    == "I am authorized to sign for ________ this letter to ________, dated ________."
}

test "a replacement's signature has its own date and reference" {
  letter = Letter(
    Form { ..form_with_two_ranges(), issued: "2027-03-01", reference: "LOA 18" },
    earlier: form_with_two_ranges(),
  )
  expect Clause.signature.number_in(letter) == 10
  expect wording(letter, :signature).ends_with("dated 1 March 2027 (reference LOA 18).")
  expect wording(letter, :replaced).ends_with("dated 8 January 2027 (reference LOA 17).")
}
