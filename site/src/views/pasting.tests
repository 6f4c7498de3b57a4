// Pasting rows into a list of blocks or of ranges.
import test_tabs { css }
import ../rules/form { Form, Line, Section }
import ../rules/helpers as rule_helpers { form_of, form_with_one_range }
import ./helpers { badges, is_stamped, open_saved, open_with, printed_prefixes, shown_lines }

with test_tabs

test "a pasted list becomes lines, mistakes and all" {
  tab = open_with("198.18.0.0/24", "198.18.0.0/24")
  tab.click("Add a block")
  tab.paste("Block 2", "192.0.2.0/25 # Rack #1\r\n\n\t192.0.2.128/25\tSouth\n203.0.113.1/24\n")
  expect tab.count(css(".line-held")) == 4 and is_stamped(tab) and tab.is_focused("Block 2")
  expect tab.value("Note on block 2") == "Rack #1" and tab.value("Note on block 3") == "South"
  expect tab.value("Block 4") == "203.0.113.1/24"
  expect printed_prefixes(tab) == ["192.0.2.0/24"]
}

test "a pasted list of blocks may mix the two forms" {
  tab = open_saved(form_of([""], []))
  tab.paste(
    "Block 1",
    "198.18.0.0 - 198.18.3.255 # North\n198.18.4.0/22 # South\n203.0.113.0 - 203.0.113.255\tServers",
  )
  expect tab.texts(css("#clause-5 .item")) == [
    "5.1 198.18.0.0/22 North 1,024 addresses",
    "5.2 198.18.4.0/22 South 1,024 addresses",
    "5.3 203.0.113.0/24 Servers 256 addresses",
  ]
  expect printed_prefixes(tab) == ["198.18.0.0/21", "203.0.113.0/24"]
}

test "pasting a list over a range keeps that range withheld" {
  tab = open_with("198.18.0.0/22", "198.18.0.0/24")
  tab.paste("Range 1", "198.18.1.0/24\n198.18.2.0/24")
  expect printed_prefixes(tab) == ["198.18.3.0/24"]
}

test "a row that's pasted over a selected block goes below it" {
  tab = open_saved(form_with_one_range())
  tab.press_in("Block 1", "ctrl+a")
  tab.paste("Block 1", "198.18.0.0 - 198.18.7.255\tNorth")
  expect shown_lines(tab, :held)
    == [Line { text: "198.18.0.0/20" }, Line { text: "198.18.0.0 - 198.18.7.255", note: "North" }]
  expect badges(tab) == ["Ready to sign", "1 caution"]
  expect tab.texts(css(".caution"))
    == ["198.18.0.0/21 overlaps 198.18.0.0/20. What they share counts once."]
  expect printed_prefixes(tab)
    == ["198.18.0.0/22", "198.18.4.0/24", "198.18.6.0/23", "198.18.8.0/21"]
}

test "one pasted row keeps its note, and one Undo takes it back" {
  tab = open_with("198.18.0.0/20", "")
  tab.type("Note on range 1", "")
  tab.paste("Range 1", each("198.18.1.0/24\tAcme\n", "198.18.1.0/24 # Acme"))
  expect tab.value("Range 1") == "198.18.1.0/24" and tab.value("Note on range 1") == "Acme"
  expect tab.count(css(".line-withheld")) == 1 and tab.is_visible("Ready to sign")
  expect printed_prefixes(tab)
    == ["198.18.0.0/24", "198.18.2.0/23", "198.18.4.0/22", "198.18.8.0/21"]
  tab.click("Undo")
  expect tab.value("Range 1") == "" and tab.value("Note on range 1") == ""
  expect printed_prefixes(tab) == ["198.18.0.0/20"]
}

test "a misaligned block that's pasted with a note isn't corrected" {
  tab = open_with("198.18.0.0/20", "198.18.1.0/24")
  tab.click("Add a block")
  tab.paste("Block 2", "198.18.34.0/22 # Bought")
  expect tab.value("Block 2") == "198.18.34.0/22" and tab.value("Note on block 2") == "Bought"
  expect tab.is_visible("A /22 can't start at 198.18.34.0.") and is_stamped(tab)
}

test "one row with no note is pasted at the cursor" {
  tab = open_with("198.18.0.0", "198.18.1.0/24")
  tab.press_in("Block 1", "end")
  tab.paste("Block 1", "/20")
  expect tab.value("Block 1") == "198.18.0.0/20" and tab.count(css(".line-held")) == 1
}

test "rows that end in a lone CR don't vanish into the first one's note" {
  tab = open_with("198.18.0.0/22", "198.18.0.0/24")
  tab.paste("Range 1", "198.18.1.0/24\tAcme\r198.18.2.0/24\tBolt\r")
  expect printed_prefixes(tab) == ["198.18.3.0/24"] and tab.value("Note on range 2") == "Acme"
}

// The parts of a pasted row. Most of these addresses invite a correction.
table Addresses | text: Str {
  prefix        | "198.18.1.0/24"
  range         | "198.18.1.7 - 198.18.1.9"
  misaligned    | "198.18.34.0/22"
  no_length     | "198.18.1.0"
  unusual       | "2001:0DB8:0::/48"
  unreadable    | "next door"
}

table Mark     | text: Str {
  tab          | "\t"
  hash         | "#"
  spaced_hash  | " # "
  empty_column | "\t\t"
}

table Note   | text: Str {
  word       | "Acme"
  with_marks | "Rack #1\tsouth"
  prefix     | "192.0.2.0/24"
  accented   | "Café"
}

table Margin  | text: Str {
  nothing     | ""
  space       | " "
  tab         | "\t"
  line_end    | "\n"
  blank_lines | "\r\n \r\n"
}

data Row { before: Margin, addresses: Addresses, mark: Mark, note: Note, after: Margin }

fn Row.text(self) -> Text {
  "{@before.text}{@addresses.text}{@mark.text}{@note.text}{@after.text}"
}

type Rows = List<Row> where 1 <= it.size <= 3

test "each row with a note becomes its own line, alone or in a list" (
  rows: Rows,
  section: Section,
  is_into_empty: Bool,
) {
  kept: List<Line> = [Line { text: "first", note: "North" }, Line { text: "second" }]
  tab = open_saved(Form { held: kept, withheld: kept })
  if is_into_empty { tab.click(css("#add-{section.name}")) }
  number = if is_into_empty { kept.size + 1 } else { 1 }
  tab.paste("{section.noun} {number}", rows.map(row => row.text()).join("\n"))

  pasted = rows.map(row => Line { text: row.addresses.text, note: row.note.text })
  expect shown_lines(tab, section)
    == if is_into_empty { kept + pasted } else { kept[..1] + pasted + kept[1..] }
}
