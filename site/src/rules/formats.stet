// The letter as text to paste into a ticket, or as a filter for the carrier's router.
import ./grant { Grant }
import ./letter { Letter }
import ./notation { prefix_text }
import ./prefix { Family, Prefix, everything }
import ./wording {
  Clause, Item, date_text, entries, held_items, or_gap, totals, unread_lines, withheld_items,
  wording,
}

pub table Format | title: Str {
  text           | "Plain text"
  cisco          | "Cisco IOS"
  junos          | "Junos"
}

// A draft has no filter, since a router wouldn't read the stamp.
pub fn written(letter: Letter, format: Format) -> Text? {
  claim (result is none) == (letter.is_draft() and format != :text)

  match format {
    :text => plain_text(letter)
    :cisco | :junos if letter.is_draft() => none
    :cisco => Family.all.flat_map(family => cisco_list(letter.grant, family)).join("\n")
    :junos => junos_policy(letter.grant)
  }
}

fn plain_text(letter: Letter) -> Text {
  var lines: List<Text> = ["LETTER OF AUTHORIZATION"]
  if letter.is_draft() { lines.push("*** DRAFT: GRANTS NO AUTHORITY ***") }
  lines.push("Date: {date_text(letter.form.issued)}")
  if not letter.form.reference.is_blank() { lines.push("Reference: {letter.form.reference}") }
  for clause in Clause.all {
    lines.push("\n{clause.number}. {clause.title.upper_ascii()}")
    lines.push(wording(letter, clause))
    lines.append(particulars(letter, clause).map(line => "  {line}"))
  }

  lines.join("\n")
}

fn particulars(letter: Letter, clause: Clause) -> List<Text> {
  form = letter.form
  match clause {
    :held => unread_lines(letter, :held) + held_items(letter).map(item_line)
    :withheld => unread_lines(letter, :withheld) + withheld_items(letter).map(item_line)
    :prefixes => entries(letter.grant)
        .map(it => "{it.number}  {it.prefix.pad_end(20)}  may announce: {it.terms}")
      + totals(letter.grant)
    :signature =>
      [or_gap(form.signer), form.signer_title, form.contact].filter(line => not line.is_blank())
    else => []
  }
}

fn item_line(item: Item) -> Text { "{item.number}  {item.text.pad_end(20)}  {item.note}".trim() }

fn announceable(grant: Grant, family: Family) -> List<Prefix> {
  grant.prefixes.filter(entry => entry.family == family and grant.rule(entry) is :permitted(_))
}

fn cisco_list(grant: Grant, family: Family) -> List<Text> {
  longest = grant.limits.longest(family)
  var rules = announceable(grant, family).map(entry => {
    "permit {prefix_text(entry)}" + if entry.length() < longest { " le {longest}" } else { "" }
  })

  // IOS lets everything through a list that has no entries, so the last rule is spelled out.
  rules.push("deny {prefix_text(everything(family))} le {family.width}")
  command = if family == :ipv4 { "ip" } else { "ipv6" }
  rules.map(rule => "{command} prefix-list LOA {rule}")
}

fn junos_policy(grant: Grant) -> Text {
  var settings = Family.all.flat_map(family => junos_term(grant, family))
  settings.push("then reject")
  settings.map(setting => "set policy-options policy-statement LOA {setting}").join("\n")
}

fn junos_term(grant: Grant, family: Family) -> List<Text> {
  longest = grant.limits.longest(family)
  var settings = announceable(grant, family).map(entry => {
    lengths = if entry.length() < longest { "upto /{longest}" } else { "exact" }
    "term {family.name} from route-filter {prefix_text(entry)} {lengths}"
  })

  // A term with no filters would accept every route.
  if not settings.is_empty() { settings.push("term {family.name} then accept") }
  settings
}
