// The letter's words. The paper, the plain text and the trial's quotation all come from here.
import fields
import time { Date }
import zone
import ./amount { amount }
import ./asn { read_asn }
import ./clause { Clause }
import ./difference { difference }
import ./form { Form, Party, Section }
import ./grant { Grant, is_all_granted }
import ./ink { inked }
import ./letter { Letter }
import ./line_checks { block_on, mistake_on, range_on }
import ./notation { prefix_text, range_text, span_text, spells_prefix }
import ./prefix { Family, Prefix }
import ./remainder { remainder }

// This stands for whatever hasn't been filled in, or can't be read.
const gap = "________"

pub fn wording(letter: Letter, clause: Clause) -> Text {
  form = letter.form
  match clause {
    :holder => party_text(form.holder)
    :carrier => party_text(form.carrier)
    :term if form.is_open_ended => "This letter is in force from {date_text(form.starts)} until the Holder revokes it in writing."
    :term =>
      "This letter is in force from {date_text(form.starts)} through {date_text(form.ends)}, "
        + "unless the Holder revokes it sooner in writing."
    :authority => "The Holder authorizes the Carrier to announce the prefixes in clause {Clause.prefixes.number()} "
      + "to its peers, customers and upstream providers, with {origin_text(letter)} as their only origin."
    :held => "The Holder declares that it holds these blocks. This letter permits no route with an address outside them."
    :withheld if form.withheld.all(line => line.is_unused()) => "No range is withheld."
    :withheld =>
      "No route may include an address in these ranges, even as part of a larger aggregate."
    :prefixes if letter.grant.prefixes.is_empty() =>
      "No address is both held and not withheld, so nothing may be announced."
    :prefixes => "These are exactly the blocks held, less the ranges withheld. "
      + "Each may be announced whole or in pieces, subject to clause {Clause.smallest.number()}."
    :smallest => "No route may be more specific than /{form.limits.ipv4} in IPv4 or /{form.limits.ipv6} in IPv6, "
      + "even if clause {Clause.prefixes.number()} lists it."
    :replaced => "From its first day, this letter replaces and revokes the letter "
      + "{dated(letter.earlier else panic("only a replacement has this clause"))}."
    // The signature may be printed on a sheet of its own, so it says which letter it's for.
    :signature => "I am authorized to sign for {or_gap(form.holder.name)} "
      + "this letter to {or_gap(form.carrier.name)}, {dated(form)}."
  }
}

// The words that tell one of her letters from another.
fn dated(form: Form) -> Text {
  reference = inked(form.reference)
  "dated {date_text(form.issued)}"
    + if reference.is_empty() { "" } else { " (reference {reference})" }
}

pub fn or_gap(text: Str) -> Text {
  if text.is_blank() { gap } else { text.trim() }
}

pub fn date_text(typed: Str) -> Text {
  date = Date.parse(typed) else return gap
  zone.format("%-d %B %Y", date.start_of_day())
}

pub fn origin_text(letter: Letter) -> Text {
  if letter.origin() is some(number) { "AS{number}" } else { "AS{gap}" }
}

// The name, the AS number and the address, on separate lines.
fn party_text(party: Party) -> Text {
  var lines: List<Text> = [or_gap(party.name)]
  if read_asn(party.asn) is some(number) { lines.push("AS{number}") }
  if not party.address.is_blank() { lines.push(party.address.trim()) }
  lines.join("\n")
}

// A numbered block or range.
pub data Item { key number: Text, text: Text, note: Text, amount: Text }

pub spec fn is_item_for_block(grant: Grant, at: Size, item: Item) -> Bool {
  grant.held.get(at) is some(block)
    and item.number == "5.{at + 1}"
    and spells_prefix(item.text, block)
}

pub fn held_items(letter: Letter) -> List<Item> {
  claim result.size == letter.grant.held.size
  claim every at, item in result { is_item_for_block(letter.grant, at, item) }

  lines = letter.form.held.filter(line => block_on(line) is not none)
  List.filled_by(letter.grant.held.size, at => held_item(letter.grant, at, lines[at].note))
}

fn held_item(grant: Grant, at: Size, note: Str) -> Item {
  claim is_item_for_block(grant, at, result)

  block = grant.held[at]
  Item {
    number: Clause.held.item(at),
    text: prefix_text(block),
    note: note.trim(),
    amount: amount([block], block.family),
  }
}

pub spec fn is_item_for_range(grant: Grant, at: Size, item: Item) -> Bool {
  grant.withheld.get(at) is some(range)
    and item.number == "6.{at + 1}"
    and item.text == range_text(range)
}

pub fn withheld_items(letter: Letter) -> List<Item> {
  claim result.size == letter.grant.withheld.size
  claim every at, item in result { is_item_for_range(letter.grant, at, item) }

  lines = letter.form.withheld.filter(line => range_on(line) is not none)
  List.filled_by(letter.grant.withheld.size, at => withheld_item(letter.grant, at, lines[at].note))
}

fn withheld_item(grant: Grant, at: Size, note: Str) -> Item {
  claim is_item_for_range(grant, at, result)

  range = grant.withheld[at]
  Item {
    number: Clause.withheld.item(at),
    text: range_text(range),
    note: note.trim(),
    amount: amount(grant.withheld_pieces[at], range.first.family),
  }
}

// A draft quotes each line that it has left out, so that nobody takes it to be complete.
pub fn unread_lines(letter: Letter, section: Section) -> List<Text> {
  letter.form.lines(section)
    .filter(line => not line.is_unused() and mistake_on(line, section) is not none)
    .map(
      line => "“{or_gap(line.text)}” can't be used as written, and isn't counted as {section.name}."
    )
}

// A row of the schedule of prefixes.
pub data Entry {
  number: Text,
  prefix: Text,
  span: Text,
  amount: Text,
  terms: Text,
  is_too_small: Bool,
}

pub Entry is fields.Fields

pub fn entries(grant: Grant) -> List<Entry> {
  claim result.size == grant.prefixes.size
  claim every at, entry in result { is_row_for(grant, at, entry) }

  List.filled_by(grant.prefixes.size, at => entry_at(grant, at))
}

pub spec fn is_row_for(grant: Grant, at: Size, entry: Entry) -> Bool {
  grant.prefixes.get(at) is some(listed)
    and entry.number == "7.{at + 1}"
    and spells_prefix(entry.prefix, listed)
    and entry.is_too_small != grant.allows(listed)
}

fn entry_at(grant: Grant, at: Size) -> Entry {
  claim is_row_for(grant, at, result)

  listed = grant.prefixes[at]
  prove is_all_granted(grant.held, grant.withheld, listed)  // This makes the proof much quicker.
  Entry {
    number: Clause.prefixes.item(at),
    prefix: prefix_text(listed),
    span: span_text(listed.first(), listed.last()),
    amount: amount([listed], listed.family),
    terms: terms(grant, listed),
    is_too_small: grant.rule(listed) is :too_small(_),
  }
}

fn terms(grant: Grant, listed: Prefix) -> Text {
  if grant.rule(listed) is :too_small(_) { return "no, too small" }
  longest = grant.limits.longest(listed.family)
  if listed.length() == longest { "/{longest} only" } else { "/{listed.length()} to /{longest}" }
}

// The subtraction in figures, for each family that she holds.
pub fn totals(grant: Grant) -> List<Text> {
  held = remainder(grant.held, [])
  withheld = remainder(grant.held, grant.prefixes)
  Family.all.filter(family => held.any(block => block.family == family)).map(family => {
    "{family.label}: {amount(held, family)} held, less {amount(withheld, family)} withheld, "
      + "leaves {amount(grant.prefixes, family)}."
  })
}

// One of clause 9's lists. `demand` says what the carrier has to do about it.
pub data Listing { key title: Text, prefixes: List<Text>, demand: Text? = none }

pub spec fn is_listing_of(prefixes: [Prefix], title: Str, listing: Listing) -> Bool {
  listing.title == title
    and listing.prefixes.size == prefixes.size
    and every at, text in listing.prefixes { spells_prefix(text, prefixes[at]) }
}

pub fn listings(before: Grant, after: Grant) -> List<Listing> {
  spec expected = difference(before, after)
  claim result.size == 3
  claim is_listing_of(expected.withdrawn, "Withdrawn", result[0])
  claim is_listing_of(expected.added, "Added", result[1])
  claim is_listing_of(expected.no_longer_whole, "No longer whole", result[2])

  found = difference(before, after)
  must_stop = "The Carrier must stop announcing each aggregate listed here."
  [
    Listing { title: "Withdrawn", prefixes: found.withdrawn.map(prefix_text) },
    Listing { title: "Added", prefixes: found.added.map(prefix_text) },
    Listing {
      title: "No longer whole",
      prefixes: found.no_longer_whole.map(prefix_text),
      demand: if found.no_longer_whole.is_empty() { none } else { must_stop },
    },
  ]
}

pub fn changed_terms(earlier: Letter, letter: Letter) -> List<Text> {
  var sentences = List<Text>()
  if earlier.origin() != letter.origin() {
    sentences.push("The origin changes from {origin_text(earlier)} to {origin_text(letter)}.")
  }

  for family in Family.all {
    (before, after) = (earlier.form.limits.longest(family), letter.form.limits.longest(family))
    if before == after { continue }
    sentences.push("The smallest piece in {family.label} changes from /{before} to /{after}.")
  }

  sentences
}
