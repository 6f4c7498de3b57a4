import test_tabs { BrowserTab, css, open_tab, role, wait }
import ../rules/form { Form, Line, Section }
import ../rules/helpers as rule_helpers { form_of, form_with_one_range, form_with_two_ranges }
import ./helpers {
  badges, is_stamped, open_saved, open_with, paper, printed_prefixes, shown_lines, tried,
}

with test_tabs

test "a new range takes the focus, and breaks the block as it's typed" {
  tab = open_with("198.18.0.0/22", "198.18.0.0/24")
  tab.click("Add a range")
  expect tab.is_focused("Range 2") and not is_stamped(tab)
  tab.type("Range 2", "198.18.2.128 - 198.18.3.63")
  expect printed_prefixes(tab)
    == ["198.18.1.0/24", "198.18.2.0/25", "198.18.3.64/26", "198.18.3.128/25"]
}

test "a misaligned block stays as typed, and a draft, until she picks a fix" {
  tab = open_with("198.18.6.0/22", "198.18.7.0/24")
  tab.focus("Holder")
  expect tab.value("Block 1") == "198.18.6.0/22" and is_stamped(tab)
  expect tab.is_visible("A /22 can't start at 198.18.6.0.")
  expect tab.has_text(css("#clause-5 .unread"), "“198.18.6.0/22” can't be used as written")
  expect printed_prefixes(tab).is_empty() and tab.count(css(".ruler")) == 0
  tab.click("Use 198.18.6.0/23")
  expect printed_prefixes(tab) == ["198.18.6.0/24"] and not is_stamped(tab)
}

test "the letter owns up to a range that it couldn't withhold" {
  tab = open_with("198.18.0.0/22", "198.18.1/24")
  expect is_stamped(tab) and tab.is_visible("Draft: do not sign")
  expect tab.texts(css("#clause-6 .unread"))
    == ["“198.18.1/24” can't be used as written, and isn't counted as withheld."]
}

const outside_advice =
  "This range is outside your blocks, so it withholds nothing. Correct it or remove it."

test "a mistyped range that misses her blocks makes a draft, until she corrects it" {
  tab = open_saved(form_of(["198.18.0.0/20"], ["198.81.5.0/24"]))
  expect badges(tab) == ["Draft: 1 thing to fix"] and is_stamped(tab)
  expect tab.texts(css(".line-withheld .complaint")) == [outside_advice]
  expect tab.value("Range 1") == "198.81.5.0/24"
  expect tab.texts(css("#clause-6 .addresses")) == ["198.81.5.0/24"]
  expect printed_prefixes(tab) == ["198.18.0.0/20"]
  tab.click("Copy as…")
  tab.click(role(:tab, "Cisco IOS"))
  expect tab.texts(role(:tabpanel)) == ["A draft has no router filter. Fix the letter first."]
  tab.click("Close")

  tab.type("Range 1", "198.18.5.0/24")
  expect badges(tab) == ["Ready to sign"]
  expect printed_prefixes(tab)
    == ["198.18.0.0/22", "198.18.4.0/24", "198.18.6.0/23", "198.18.8.0/21"]
  tab.click("Undo")
  expect badges(tab) == ["Draft: 1 thing to fix"]
}

test "one address in her blocks is enough for a range" {
  tab = open_with("198.18.0.0/20", "198.18.15.255 - 198.18.16.255")
  expect badges(tab) == ["Ready to sign", "2 cautions"]
  expect tab.is_visible("198.18.15.255 – 198.18.16.255 reaches beyond your blocks.")
  for range in ["198.18.16.0/24", "2001:db8::/48"] {
    tab.type("Range 1", range)
    expect badges(tab) == ["Draft: 1 thing to fix"]
  }
}

test "a range isn't called outside a block that can't be read" {
  tab = open_with("198.18.1.0/20", "198.81.5.0/24")
  expect badges(tab) == ["Draft: 1 thing to fix"]
  expect tab.texts(css(".complaint small")) == ["A /20 can't start at 198.18.1.0."]
  tab.type("Block 1", "198.18.0.0/20")
  expect badges(tab) == ["Draft: 1 thing to fix"]
  expect tab.texts(css(".complaint small")) == [outside_advice]
}

test "a block that's typed by its ends is printed as a prefix, and stays as it was typed" {
  tab = open_saved(form_of([""], ["198.18.12.0/23"]))
  tab.type("Block 1", "198.18.0.0 - 198.18.15.255")
  tab.reload()
  expect badges(tab) == ["Ready to sign"] and tab.value("Block 1") == "198.18.0.0 - 198.18.15.255"
  expect tab.texts(css("#clause-5 .item")) == ["5.1 198.18.0.0/20 4,096 addresses"]
  expect tab.is_visible(css("[aria-label='Ruler of 198.18.0.0/20']"))
  expect printed_prefixes(tab) == ["198.18.0.0/21", "198.18.8.0/22", "198.18.14.0/23"]
  expect tab.has_text(css("footer:has(#add-held)"), "first address – last address")
}

// The plain text and both filters.
fn copies(tab: BrowserTab) -> List<Text> {
  var copied = List<Text>()
  tab.click("Copy as…")
  for title in ["Plain text", "Cisco IOS", "Junos"] {
    for target in [role(:tab, title), css("[role=tabpanel] button")] { tab.click(target) }
    copied.push(tab.copied() else panic("{title} was copied"))
  }

  tab.click("Close")
  copied
}

test "it gives the same letter, filters and answers, but a trial is still a prefix" {
  tab = open_saved(form_of(["198.18.0.0/20"], ["198.18.12.0/23"]))
  (printed, copied) = (paper(tab), copies(tab))
  tab.type("Block 1", each("198.18.0.0-198.18.15.255", "198.18.0.0 – 198.18.15.255"))
  expect paper(tab) == printed and copies(tab) == copied
  expect tried(tab, "198.18.8.0/22") == ["Permitted by clause 7.2"]
  expect tried(tab, "198.18.16.0/24") == ["Excluded by clause 5"]
  tab.type("Try an announcement", "198.18.0.0 - 198.18.7.255")
  expect tab.count(css(".decision")) == 0
}

test "an IPv6 block can be typed by its ends" {
  tab = open_with("2001:db8:: - 2001:db8:ffff:ffff:ffff:ffff:ffff:ffff", "2001:db8:8000::/33")
  expect tab.texts(css("#clause-5 .addresses")) == ["2001:db8::/32"]
  expect printed_prefixes(tab) == ["2001:db8::/33"] and badges(tab) == ["Ready to sign"]
}

test "a pasted list of blocks may mix the two forms" {
  tab = open_saved(form_of([""], []))
  tab.paste(
    "Block 1",
    "198.18.0.0 - 198.18.3.255 # North\n198.18.4.0/22 # South\n203.0.113.0 - 203.0.113.255\tServers",
  )
  expect tab.texts(css("#clause-5 .item")) == [
    "5.1 198.18.0.0/22 North 1,024 addresses",
    "5.2 198.18.4.0/22 South 1,024 addresses",
    "5.3 203.0.113.0/24 Servers 256 addresses",
  ]
  expect printed_prefixes(tab) == ["198.18.0.0/21", "203.0.113.0/24"]
}

test "ends that aren't one prefix's stay as typed, and a draft, until she splits the block" {
  tab = open_with("198.18.0.0 - 198.18.11.255", "198.18.0.0/22")
  expect badges(tab) == ["Draft: 1 thing to fix"] and is_stamped(tab)
  expect tab.value("Block 1") == "198.18.0.0 - 198.18.11.255"
  expect tab.has_text(css(".complaint"), "this takes 2: 198.18.0.0/21, 198.18.8.0/22.")
  expect tab.texts(css("#clause-5 .unread"))
    == ["“198.18.0.0 - 198.18.11.255” can't be used as written, and isn't counted as held."]
  expect printed_prefixes(tab).is_empty() and tab.count(css(".ruler")) == 0
  tab.type("Block 1", "198.18.0.0/21")
  tab.click("Add a block")
  tab.type("Block 2", "198.18.8.0/22")
  expect badges(tab) == ["Ready to sign"]
}

test "a block's ends aren't swapped until she asks" {
  tab = open_with("198.18.15.255 - 198.18.0.0", "198.18.8.0/21")
  expect is_stamped(tab) and tab.is_visible("This range ends before it starts.")
  tab.click("Use 198.18.0.0 – 198.18.15.255")
  expect printed_prefixes(tab) == ["198.18.0.0/21"] and not is_stamped(tab)
}

test "removing a line leaves the others as they were" {
  tab = open_tab("/")
  tab.click("Remove range 2")
  expect tab.value("Range 2") == "2001:db8:a4::/46"
  expect tab.texts(css("#clause-6 .addresses")) == ["198.18.5.0/24", "2001:db8:a4::/46"]
}

test "a double click removes one range, and one Undo brings it back" {
  tab = open_saved(form_with_two_ranges())
  tab.double_click("Remove range 1")
  expect tab.texts(css("#clause-6 .addresses")) == ["198.18.12.0/23"]
  expect printed_prefixes(tab) == ["198.18.0.0/21", "198.18.8.0/22", "198.18.14.0/23"]
  tab.click("Undo")
  expect shown_lines(tab, :withheld) == form_with_two_ranges().withheld
  for _ in 0..2 {
    wait(1s)
    tab.click("Remove range 1")
  }

  expect shown_lines(tab, :withheld) == []
}

test "a letter with no blocks is a draft that allows nothing" {
  tab = open_with("192.0.2.0/24", "192.0.2.0/25")
  tab.click("Remove block 1")
  expect is_stamped(tab) and tab.is_visible("List at least one block.")
  expect tab.has_text(css("#clause-7"), "nothing may be announced")
}

test "a pasted list becomes lines, mistakes and all" {
  tab = open_with("198.18.0.0/24", "198.18.0.0/24")
  tab.click("Add a block")
  tab.paste("Block 2", "192.0.2.0/25 # Rack #1\r\n\n\t192.0.2.128/25\tSouth\n203.0.113.1/24\n")
  expect tab.count(css(".line-held")) == 4 and is_stamped(tab) and tab.is_focused("Block 2")
  expect tab.value("Note on block 2") == "Rack #1" and tab.value("Note on block 3") == "South"
  expect tab.value("Block 4") == "203.0.113.1/24"
  expect printed_prefixes(tab) == ["192.0.2.0/24"]
}

test "pasting a list over a range keeps that range withheld" {
  tab = open_with("198.18.0.0/22", "198.18.0.0/24")
  tab.paste("Range 1", "198.18.1.0/24\n198.18.2.0/24")
  expect printed_prefixes(tab) == ["198.18.3.0/24"]
}

test "one pasted row keeps its note, and one Undo takes it back" {
  tab = open_with("198.18.0.0/20", "")
  tab.type("Note on range 1", "")
  tab.paste("Range 1", each("198.18.1.0/24\tAcme\n", "198.18.1.0/24 # Acme"))
  expect tab.value("Range 1") == "198.18.1.0/24" and tab.value("Note on range 1") == "Acme"
  expect tab.count(css(".line-withheld")) == 1 and tab.is_visible("Ready to sign")
  expect printed_prefixes(tab)
    == ["198.18.0.0/24", "198.18.2.0/23", "198.18.4.0/22", "198.18.8.0/21"]
  tab.click("Undo")
  expect tab.value("Range 1") == "" and tab.value("Note on range 1") == ""
  expect printed_prefixes(tab) == ["198.18.0.0/20"]
}

test "a misaligned block that's pasted with a note isn't corrected" {
  tab = open_with("198.18.0.0/20", "198.18.1.0/24")
  tab.click("Add a block")
  tab.paste("Block 2", "198.18.34.0/22 # Bought")
  expect tab.value("Block 2") == "198.18.34.0/22" and tab.value("Note on block 2") == "Bought"
  expect tab.is_visible("A /22 can't start at 198.18.34.0.") and is_stamped(tab)
}

test "one row with no note is pasted at the cursor" {
  tab = open_with("198.18.0.0", "198.18.1.0/24")
  tab.press_in("Block 1", "end")
  tab.paste("Block 1", "/20")
  expect tab.value("Block 1") == "198.18.0.0/20" and tab.count(css(".line-held")) == 1
}

test "rows that end in a lone CR don't vanish into the first one's note" {
  tab = open_with("198.18.0.0/22", "198.18.0.0/24")
  tab.paste("Range 1", "198.18.1.0/24\tAcme\r198.18.2.0/24\tBolt\r")
  expect printed_prefixes(tab) == ["198.18.3.0/24"] and tab.value("Note on range 2") == "Acme"
}

const note_advice =
  "A note can't begin with an address. Give the address its own line, or reword the note."

test "a second range in a pasted row stays a note, and makes a draft until it has its own line" {
  tab = open_saved(form_of(["198.18.0.0/20"], [""]))
  tab.paste("Range 1", "198.18.5.0/24\t198.18.9.0/24")
  expect badges(tab) == ["Draft: 1 thing to fix"] and is_stamped(tab)
  expect tab.texts(css(".line-withheld .complaint")) == [note_advice]
  expect shown_lines(tab, :withheld) == [Line { text: "198.18.5.0/24", note: "198.18.9.0/24" }]
  expect tried(tab, "198.18.5.0/24") == ["Excluded by clause 6.1"]

  tab.type("Note on range 1", "")
  tab.click("Add a range")
  tab.type("Range 2", "198.18.9.0/24")
  expect badges(tab) == ["Ready to sign"]
  expect printed_prefixes(tab) == [
    "198.18.0.0/22", "198.18.4.0/24", "198.18.6.0/23", "198.18.8.0/24", "198.18.10.0/23",
    "198.18.12.0/22",
  ]
}

test "a second block in a pasted row stays a note, and makes a draft" {
  tab = open_saved(form_of([""], []))
  tab.paste("Block 1", "198.18.0.0/20\t2001:db8::/32")
  expect badges(tab) == ["Draft: 1 thing to fix"] and is_stamped(tab)
  expect tab.texts(css(".line-held .complaint")) == [note_advice]
  expect printed_prefixes(tab) == ["198.18.0.0/20"]
}

test "a typed note makes a draft only if it begins with an address" {
  tab = open_with("198.18.0.0/20", "198.18.5.0/24")
  for note in [
    "198.18.9.1/24",
    "198.18.9.0-198.18.9.255",
    "203.0.113.1, their gateway",
    "  2001:db8:9::/48 Clinic",
  ] {
    tab.type("Note on range 1", note)
    expect badges(tab) == ["Draft: 1 thing to fix"] and tab.value("Note on range 1") == note
  }

  for note in ["24/7 clinic", "2.5G uplink", "10:30 cutover"] {
    tab.type("Note on range 1", note)
    expect badges(tab) == ["Ready to sign"]
  }

  tab.type("Note on range 1", "Clinic, gateway 198.18.0.1")
  expect badges(tab) == ["Ready to sign", "1 caution"]
  expect tab.texts(css(".caution"))
    == ["The note on range 1 names 198.18.0.1/32, but a note withholds nothing."]
}

test "a saved line's range and note are each a thing to fix, and the toolbar leads to each" {
  line = Line { text: "198.81.5.0/24", note: " 198.18.9.0/24" }
  tab = open_saved(Form { ..form_of(["198.18.0.0/20"], []), withheld: [line] })
  expect shown_lines(tab, :withheld) == [line]
  expect tab.texts(css(".line-withheld .complaint")) == [outside_advice, note_advice]
  tab.click("Draft: 2 things to fix")
  expect tab.is_focused("Range 1")
  tab.type("Range 1", "198.18.5.0/24")
  tab.click("Draft: 1 thing to fix")
  expect tab.is_focused("Note on range 1")
  expect ["Range 1", "Note on range 1"].map(it => tab.attribute(it, "aria-invalid") == "true")
    == [false, true]
}

test "an exception in a block's note gets a caution" {
  tab = open_saved(form_of(["198.18.0.0/20"], []))
  tab.type("Note on block 1", each("except 198.18.9.0/24", "except:198.18.9.0/24"))
  expect badges(tab) == ["Ready to sign", "1 caution"]
  expect tab.texts(css(".editor section:has(.line-held) .caution"))
    == ["The note on block 1 names 198.18.9.0/24, but a note withholds nothing."]
}

// The parts of a pasted row. Most of these addresses invite a correction.
table Addresses | text: Str {
  prefix        | "198.18.1.0/24"
  range         | "198.18.1.7 - 198.18.1.9"
  misaligned    | "198.18.34.0/22"
  no_length     | "198.18.1.0"
  unusual       | "2001:0DB8:0::/48"
  unreadable    | "next door"
}

table Mark     | text: Str {
  tab          | "\t"
  hash         | "#"
  spaced_hash  | " # "
  empty_column | "\t\t"
}

table Note   | text: Str {
  word       | "Acme"
  with_marks | "Rack #1\tsouth"
  prefix     | "192.0.2.0/24"
  accented   | "Café"
}

table Margin  | text: Str {
  nothing     | ""
  space       | " "
  tab         | "\t"
  line_end    | "\n"
  blank_lines | "\r\n \r\n"
}

data Row { before: Margin, addresses: Addresses, mark: Mark, note: Note, after: Margin }

fn Row.text(self) -> Text {
  "{@before.text}{@addresses.text}{@mark.text}{@note.text}{@after.text}"
}

type Rows = List<Row> where 1 <= it.size <= 3

test "each row with a note becomes its own line, alone or in a list" (
  rows: Rows,
  section: Section,
  is_into_empty: Bool,
) {
  kept: List<Line> = [Line { text: "first", note: "North" }, Line { text: "second" }]
  tab = open_saved(Form { held: kept, withheld: kept })
  if is_into_empty { tab.click(css("#add-{section.name}")) }
  number = if is_into_empty { kept.size + 1 } else { 1 }
  tab.paste("{section.noun} {number}", rows.map(row => row.text()).join("\n"))

  pasted = rows.map(row => Line { text: row.addresses.text, note: row.note.text })
  expect shown_lines(tab, section)
    == if is_into_empty { kept + pasted } else { kept[..1] + pasted + kept[1..] }
}

test "each mistake in a block has its own message, and no fix is offered" {
  (text, note, message) = each(
    ("198.18.0.0", "", "Add a slash and a length. A single address is /32."),
    ("2001:db8::/129", "", "An IPv6 length is a plain number from 0 to 128."),
    ("198.18.0.0 - 2001:db8::", "", "One end is IPv4, and the other is IPv6."),
    ("198.18.0.0 -", "", "An address is missing."),
    ("", "North", "This line has a note, but no addresses."),
  )

  tab = open_saved(form_with_one_range())
  tab.type("Block 1", text)
  tab.type("Note on block 1", note)
  expect badges(tab) == ["Draft: 1 thing to fix"]
  expect tab.texts(css(".line-held .complaint")) == [message]
  expect tab.count(css(".complaint button")) == 0
}

test "a note's draft and its caution each have their own idea of where an address ends" {
  caution = "The note on block 1 names 2001:db8::1/128, but a note withholds nothing."
  tab = open_saved(form_with_one_range())
  tab.click("Add a block")
  tab.type("Block 2", "2001:db8::/32")
  for note in ["198.18.9.0é", "198.18.9.0以外"] {
    tab.type("Note on block 1", note)
    expect badges(tab) == ["Draft: 1 thing to fix"]
    expect tab.texts(css(".complaint")) == [note_advice]
  }

  tab.type("Note on block 1", "see 198.18.9.0é")
  expect badges(tab) == ["Ready to sign"]
  for note in ["2001:db8::1.5", "2001:db8::1:12345"] {
    tab.type("Note on block 1", note)
    expect badges(tab) == ["Ready to sign", "1 caution"] and tab.texts(css(".caution")) == [caution]
  }
}

test "a row that's pasted over a selected block goes below it" {
  tab = open_saved(form_with_one_range())
  tab.press_in("Block 1", "ctrl+a")
  tab.paste("Block 1", "198.18.0.0 - 198.18.7.255\tNorth")
  expect shown_lines(tab, :held)
    == [Line { text: "198.18.0.0/20" }, Line { text: "198.18.0.0 - 198.18.7.255", note: "North" }]
  expect badges(tab) == ["Ready to sign", "1 caution"]
  expect tab.texts(css(".caution"))
    == ["198.18.0.0/21 overlaps 198.18.0.0/20. What they share counts once."]
  expect printed_prefixes(tab)
    == ["198.18.0.0/22", "198.18.4.0/24", "198.18.6.0/23", "198.18.8.0/21"]
}

test "a × leaves the focus on its list's Add button, even if a second click hits the next ×" {
  tab = open_saved(form_with_two_ranges())
  (button, is_double) =
    each(("Remove range 1", false), ("Remove range 2", false), ("Remove range 1", true))
  if is_double { tab.double_click(button) } else { tab.click(button) }
  expect tab.count(css(".line-withheld")) == 1 and tab.is_focused("Add a range")
}
