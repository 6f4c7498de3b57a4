// The letter as text to paste into a ticket, or as a filter for the carrier's router.
import fnv
import ./cisco
import ./clause { Clause, clauses }
import ./difference_wording { Listing, changed_terms, listings }
import ./grant { Grant }
import ./items { Item, held_items, unread_lines, withheld_items }
import ./junos
import ./letter { Letter }
import ./notation { prefix_text }
import ./prefix { Prefix }
import ./schedule { entries, totals }
import ./wording { date_text, or_gap, wording }

pub table Format | title: Str {
  text           | "Plain text"
  cisco          | "Cisco IOS"
  junos          | "Junos"
}

// A draft has no filter, since a router wouldn't read the stamp.
pub fn written(letter: Letter, format: Format) -> Text? {
  claim (result is none) == (letter.is_draft() and format != :text)

  // A filter passes just the routes that a trial permits, if it's given no origin and no day.
  claim if format == :cisco and result is some(text) {
    any rules: List<cisco.Rule> {
      text == cisco.text(rules, filter_name(letter.grant))
        and every route: Prefix { cisco.passes(rules, route) == letter.grant.allows(route) }
    }
  }

  claim if format == :junos and result is some(text) {
    any terms: List<junos.Term> {
      text == junos.text(terms, filter_name(letter.grant))
        and every route: Prefix { junos.passes(terms, route) == letter.grant.allows(route) }
    }
  }

  match format {
    :text => plain_text(letter)
    :cisco | :junos if letter.is_draft() => none
    :cisco => cisco.text(cisco.rules_for(letter.grant), filter_name(letter.grant))
    :junos => junos.text(junos.terms_for(letter.grant), filter_name(letter.grant))
  }
}

// A router adds pasted lines to any filter that has the same name, and keeps that one's
// permissions. So the name is a hash of what's permitted.
fn filter_name(grant: Grant) -> Text {
  permitted = "{grant.limits.ipv4} {grant.limits.ipv6} {grant.prefixes.map(prefix_text).join(" ")}"
  "LOA-{fnv.hash_32(permitted).hex(8)}"
}

fn plain_text(letter: Letter) -> Text {
  var lines: List<Text> = ["LETTER OF AUTHORIZATION"]
  if letter.is_draft() { lines.push("*** DRAFT: GRANTS NO AUTHORITY ***") }
  lines.push("Date: {date_text(letter.form.issued)}")
  if not letter.form.reference.is_blank() { lines.push("Reference: {letter.form.reference}") }
  for clause in clauses(letter) {
    lines.push("\n{clause.number_in(letter)}. {clause.title.upper_ascii()}")
    lines.push(wording(letter, clause))
    lines.append(particulars(letter, clause).map(line => "  {line}"))
  }

  lines.join("\n")
}

fn particulars(letter: Letter, clause: Clause) -> List<Text> {
  form = letter.form
  match clause {
    :held => unread_lines(letter, :held) + held_items(letter).map(item_line)
    :withheld => unread_lines(letter, :withheld) + withheld_items(letter).map(item_line)
    :prefixes => entries(letter.grant)
        .map(it => "{it.number}  {it.prefix.pad_end(20)}  may announce: {it.terms}")
      + totals(letter.grant)
    :replaced if letter.replaced() is some(earlier) =>
      listings(earlier.grant, letter.grant).flat_map(listing_lines) + changed_terms(earlier, letter)
    :signature =>
      [or_gap(form.signer), form.signer_title, form.contact].filter(line => not line.is_blank())
    else => []
  }
}

fn item_line(item: Item) -> Text { "{item.number}  {item.text.pad_end(20)}  {item.note}".trim() }

fn listing_lines(listing: Listing) -> List<Text> {
  if listing.prefixes.is_empty() { return ["{listing.title}: None"] }
  var lines: List<Text> = ["{listing.title}:"]
  if listing.demand is some(demand) { lines.push("  {demand}") }
  lines + listing.prefixes.map(prefix => "  {prefix}")
}
