// Undo and Redo. views/undo_keys.tests has their keys.
import test_tabs { BrowserTab, open_tab }
import ./views/helpers { add_sample, open_letter }

with test_tabs

test "Undo takes back each burst of typing, even after she has opened another letter" {
  tab = open_tab("/")
  for text in ["T", "Ta", "Tarn"] { tab.type("Holder", text) }
  for text in ["192.0", "192.0.2.0/24"] { tab.type("Block 1", text) }
  add_sample(tab, :blank)
  expect tab.value("Holder") == ""
  open_letter(tab, 1)
  expect tab.value("Block 1") == "192.0.2.0/24"
  tab.click("Undo")
  expect tab.value("Block 1") == "198.18.0.0/20" and tab.value("Holder") == "Tarn"
  tab.click("Undo")
  expect tab.value("Holder") == "Alder Valley Fiber" and tab.is_disabled("Undo")
  tab.click("Redo")
  expect tab.value("Holder") == "Tarn"
}

test "Undo takes back a second visit to a range, and leaves the range withheld" {
  tab = open_tab("/")
  tab.click("Add a range")
  tab.type("Range 4", "198.18.9.0/24")
  tab.type("Try an announcement", "198.18.9.0/24")
  tab.type("Range 4", "198.18.8.0/23")
  tab.click("Undo")
  expect tab.value("Range 4") == "198.18.9.0/24"
}

table Control | label: Str {
  block       | "Block 1"
  range       | "Range 2"
  note        | "Note on range 2"
  name        | "Carrier"
  address     | "Holder's address"
}

fn values(tab: BrowserTab) -> List<Text> { Control.all.map(control => tab.value(control.label)) }

test "Undo and Redo pass through the letter as it was each time that she left a field" {
  visits = [each(Control.all), each(Control.all)]
  tab = open_tab("/")
  var versions: List<List<Text>> = [values(tab)]
  for at, control in visits {
    for text in ["{at}", "{at}x"] { tab.type(control.label, text) }
    tab.focus("Try an announcement")
    versions.push(values(tab))
  }

  for version in reverse versions[..versions.size - 1] {
    tab.click("Undo")
    expect values(tab) == version
  }

  for version in versions[1..] {
    tab.click("Redo")
    expect values(tab) == version
  }
}

test "each letter has its own steps to undo" {
  tab = open_tab("/")
  tab.type("Holder", "Tarn")
  add_sample(tab, :blank)
  expect tab.is_disabled("Undo")
  for text in ["F", "Fell"] { tab.type("Holder", text) }
  open_letter(tab, 1)
  tab.click("Undo")
  expect tab.value("Holder") == "Alder Valley Fiber" and tab.is_disabled("Undo")
  open_letter(tab, 2)
  expect tab.value("Holder") == "Fell" and tab.is_disabled("Redo")
  tab.click("Undo")
  expect tab.value("Holder") == ""
}

test "two tabs edit one letter, and neither can undo the other's work" {
  (first, second) = (open_tab("/"), open_tab("/"))

  // The first letter isn't saved in the same way as one that's added.
  is_added = each(false, true)
  if is_added {
    add_sample(first, :blank)
    open_letter(second, 2)
  }

  first.type("Holder", "Tarn Net")
  second.type("Carrier", "Haul")
  expect first.value("Carrier") == "Haul" and second.value("Holder") == "Tarn Net"
  expect first.is_disabled("Undo")
  first.type("Holder", "Fell")
  first.click("Undo")
  expect first.value("Carrier") == "Haul" and first.value("Holder") == "Tarn Net"
  expect first.is_disabled("Undo")
}
