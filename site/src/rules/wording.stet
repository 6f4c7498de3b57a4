// Each clause's sentences. The paper, the plain text and the trial's quotation all come from here.
import time { Date }
import zone
import ./asn { read_asn }
import ./clause { Clause }
import ./form { Form, Party }
import ./ink { inked }
import ./letter { Letter }

// This stands for whatever hasn't been filled in, or can't be read.
const gap = "________"

pub fn wording(letter: Letter, clause: Clause) -> Text {
  form = letter.form
  match clause {
    :holder => party_text(form.holder)
    :carrier => party_text(form.carrier)
    :term if form.is_open_ended => "This letter is in force from {date_text(form.starts)} until the Holder revokes it in writing."
    :term =>
      "This letter is in force from {date_text(form.starts)} through {date_text(form.ends)}, "
        + "unless the Holder revokes it sooner in writing."
    :authority => "The Holder authorizes the Carrier to announce the prefixes in clause {Clause.prefixes.number()} "
      + "to its peers, customers and upstream providers, with {origin_text(letter)} as their only origin."
    :held => "The Holder declares that it holds these blocks. This letter permits no route with an address outside them."
    :withheld if form.withheld.all(line => line.is_unused()) => "No range is withheld."
    :withheld =>
      "No route may include an address in these ranges, even as part of a larger aggregate."
    :prefixes if letter.grant.prefixes.is_empty() =>
      "No address is both held and not withheld, so nothing may be announced."
    :prefixes => "These are exactly the blocks held, less the ranges withheld. "
      + "Each may be announced whole or in pieces, subject to clause {Clause.smallest.number()}."
    :smallest => "No route may be more specific than /{form.limits.ipv4} in IPv4 or /{form.limits.ipv6} in IPv6, "
      + "even if clause {Clause.prefixes.number()} lists it."
    :replaced => "From its first day, this letter replaces and revokes the letter "
      + "{dated(letter.earlier else panic("only a replacement has this clause"))}."
    // The signature may be printed on a sheet of its own, so it says which letter it's for.
    :signature => "I am authorized to sign for {or_gap(form.holder.name)} "
      + "this letter to {or_gap(form.carrier.name)}, {dated(form)}."
  }
}

// The words that tell one of her letters from another.
fn dated(form: Form) -> Text {
  reference = inked(form.reference)
  "dated {date_text(form.issued)}"
    + if reference.is_empty() { "" } else { " (reference {reference})" }
}

pub fn or_gap(text: Str) -> Text {
  if text.is_blank() { gap } else { text.trim() }
}

pub fn date_text(typed: Str) -> Text {
  date = Date.parse(typed) else return gap
  zone.format("%-d %B %Y", date.start_of_day())
}

pub fn origin_text(letter: Letter) -> Text {
  if letter.origin() is some(number) { "AS{number}" } else { "AS{gap}" }
}

// The name, the AS number and the address, on separate lines.
fn party_text(party: Party) -> Text {
  var lines: List<Text> = [or_gap(party.name)]
  if read_asn(party.asn) is some(number) { lines.push("AS{number}") }
  if not party.address.is_blank() { lines.push(party.address.trim()) }
  lines.join("\n")
}
