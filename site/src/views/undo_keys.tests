// Undo and Redo from the keyboard. test/undo.mjs also tries the browser's own.
import test_tabs { BrowserTab }
import ../rules/form { Line }
import ../rules/helpers as rule_helpers { form_with_two_ranges }
import ./helpers { decision, open_saved, paper, shown_lines, tried }

with test_tabs

fn ranges(tab: BrowserTab) -> List<Text> { shown_lines(tab, :withheld).map(line => line.text) }

fn clear(tab: BrowserTab, field: Str) {
  for key in ["ctrl+a", "backspace"] { tab.press_in(field, key) }
}

test "Ctrl+Z takes back a pasted list, and not the range before it" {
  tab = open_saved(form_with_two_ranges())
  for (field, rows) in [
    ("Range 3", "198.18.9.0/24"),
    ("Range 4", "198.18.10.0/24\n198.18.11.0/24"),
  ] {
    tab.click("Add a range")
    tab.paste(field, rows)
  }

  tab.press("ctrl+z")
  expect ranges(tab) == ["198.18.5.0/24", "198.18.12.0/23", "198.18.9.0/24", ""]
  expect tried(tab, "198.18.9.0/24") == ["Excluded by clause 6.3"]
  expect tried(tab, "198.18.10.0/24") == ["Permitted by clause 7.5"]

  tab.click("Range 1")
  tab.press("ctrl+shift+z")
  all: List<Text> = [
    "198.18.5.0/24", "198.18.12.0/23", "198.18.9.0/24", "198.18.10.0/24", "198.18.11.0/24",
  ]
  expect ranges(tab) == all
  tab.reload()
  expect ranges(tab) == all
}

test "Ctrl+Z brings back a removed line, and leaves the next one's note alone" {
  tab = open_saved(form_with_two_ranges())
  printed = paper(tab)
  clear(tab, "Note on range 1")
  tab.click("Remove range 1")
  tab.press("ctrl+z")
  expect shown_lines(tab, :withheld)
    == [Line { text: "198.18.5.0/24" }, form_with_two_ranges().withheld[1]]
  tab.press("ctrl+z")
  expect shown_lines(tab, :withheld) == form_with_two_ranges().withheld and paper(tab) == printed
}

test "Ctrl+Z doesn't repeat what the Undo button has done" {
  tab = open_saved(form_with_two_ranges())
  printed = paper(tab)
  clear(tab, "Range 1")
  tab.click("Undo")
  tab.press("ctrl+z")
  expect tab.value("Range 1") == "198.18.5.0/24" and paper(tab) == printed
}

test "Ctrl+Z takes back a pasted block, but nothing from the trial's field" {
  set_time_limit(120s)
  tab = open_saved(form_with_two_ranges())
  tab.click("Add a range")
  tab.type("Range 3", "198.18.9.0/24")
  tab.click("Add a block")
  tab.paste("Block 2", "198.19.0.0/22\tNorth")
  tab.press("ctrl+z")
  expect shown_lines(tab, :held)[1] == Line {} and tab.value("Range 3") == "198.18.9.0/24"

  saved = tab.stored(:local, "letter")
  tab.type("Try an announcement", "198.18.8.0/24")
  for _ in 0..30 { tab.press("ctrl+z") }
  expect tab.stored(:local, "letter") == saved and tab.value("Range 3") == "198.18.9.0/24"
}

test "the trial's field still undoes its own typing" {
  tab = open_saved(form_with_two_ranges())
  tab.type("Holder", "Tarn")
  tab.paste("Try an announcement", "198.18.8.0/24")
  expect decision(tab) == ["Permitted by clause 7.4"]
  tab.press("ctrl+z")
  expect tab.value("Try an announcement") == "" and tab.value("Holder") == "Tarn"
}
