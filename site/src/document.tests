// Nothing that she has written is lost without her knowing.
import test_tabs { BrowserTab, open_tab, role }
import ./rules/samples { Sample }
import ./views/helpers { add_sample, listed, open_letter, paper }

with test_tabs

test "Undo takes back a second visit to a range, and leaves the range withheld" {
  tab = open_tab("/")
  tab.click("Add a range")
  tab.type("Range 4", "198.18.9.0/24")
  tab.type("Try an announcement", "198.18.9.0/24")
  tab.type("Range 4", "198.18.8.0/23")
  tab.click("Undo")
  expect tab.value("Range 4") == "198.18.9.0/24"
}

table Control | label: Str {
  block       | "Block 1"
  range       | "Range 2"
  note        | "Note on range 2"
  name        | "Carrier"
  address     | "Holder's address"
}

fn values(tab: BrowserTab) -> List<Text> { Control.all.map(control => tab.value(control.label)) }

test "Undo and Redo pass through the letter as it was each time that she left a field" {
  visits = [each(Control.all), each(Control.all)]
  tab = open_tab("/")
  var versions: List<List<Text>> = [values(tab)]
  for at, control in visits {
    for text in ["{at}", "{at}x"] { tab.type(control.label, text) }
    tab.focus("Try an announcement")
    versions.push(values(tab))
  }

  for version in reverse versions[..versions.size - 1] {
    tab.click("Undo")
    expect values(tab) == version
  }

  for version in versions[1..] {
    tab.click("Redo")
    expect values(tab) == version
  }
}

test "a letter and the sample that she adds beside it both outlast a reload" {
  tab = open_tab("/")
  tab.type("Holder", "Tarn")
  add_sample(tab, :island)
  tab.reload()
  expect tab.value("Holder") == "Skerry Isles Wireless Co-op"
  open_letter(tab, 1)
  expect tab.value("Holder") == "Tarn"
}

test "adding a sample leaves her letter as she saved it" {
  set_time_limit(120s)
  tab = open_tab("/")
  match each(0..5) {
    0 => tab.type("Note on range 2", "x")
    1 => tab.type("Date of letter", "")
    2 => tab.type("Smallest in IPv6", "44")
    3 => tab.click("Remove range 1")
    else => tab.click("In force until revoked")
  }

  (hers, printed) = (tab.stored(:local, "letter"), paper(tab))
  tab.reload()
  for sample in Sample.all {
    add_sample(tab, sample)
    expect tab.stored(:local, "letter") == hers
  }

  expect tab.value("Holder") == ""
  open_letter(tab, 1)
  expect paper(tab) == printed
}

test "each sample opens as soon as she starts from it" {
  tab = open_tab("/")
  for (sample, block) in [
    (Sample.island, "198.19.64.0/22"),
    (Sample.messy, "198.18.0.0/20"),
    (Sample.blank, ""),
    (Sample.valley, "198.18.0.0/20"),
  ] {
    add_sample(tab, sample)
    expect tab.value("Block 1") == block
  }
}

test "each letter has its own steps to undo" {
  tab = open_tab("/")
  tab.type("Holder", "Tarn")
  add_sample(tab, :blank)
  expect tab.is_disabled("Undo")
  for text in ["F", "Fell"] { tab.type("Holder", text) }
  open_letter(tab, 1)
  tab.click("Undo")
  expect tab.value("Holder") == "Alder Valley Fiber" and tab.is_disabled("Undo")
  open_letter(tab, 2)
  expect tab.value("Holder") == "Fell" and tab.is_disabled("Redo")
  tab.click("Undo")
  expect tab.value("Holder") == ""
}

test "two tabs edit an added letter, and neither can undo the other's work" {
  (first, second) = (open_tab("/"), open_tab("/"))
  add_sample(first, :blank)
  open_letter(second, 2)
  first.type("Holder", "Tarn Net")
  second.type("Carrier", "Haul")
  expect first.value("Carrier") == "Haul" and second.value("Holder") == "Tarn Net"
  expect first.is_disabled("Undo")
  first.type("Holder", "Fell")
  first.click("Undo")
  expect first.value("Carrier") == "Haul" and first.value("Holder") == "Tarn Net"
  expect first.is_disabled("Undo")
}

test "no letter leaves the list while nothing can be saved" {
  tab = open_tab("/")
  tab.set_storage_full(true)
  tab.type("Carrier", "Haul")
  add_sample(tab, :blank)
  tab.type("Carrier", "Tow")
  expect listed(tab) == ["Haul AVF-LOA-017 · 1 March 2027", "Tow No reference · 1 March 2027 Draft"]
  expect tab.is_visible(role(:alert))
}

test "a saved letter that can't be read is left alone, and she's told" {
  tab = open_tab("/")
  add_sample(tab, :island)
  tab.store_file("letters/damaged", "not a letter".bytes)
  tab.reload()
  expect tab.is_visible("Some saved letters couldn't be read, and aren't listed.")
  add_sample(tab, :blank)
  expect listed(tab).size == 3 and tab.stored_file("letters/damaged")?.text() == "not a letter"
}
