// Nothing that she has written is lost without her knowing.
import test_tabs { BrowserTab, open_tab }
import ./rules/samples { Sample }

with test_tabs

test "Undo takes back a second visit to a range, and leaves the range withheld" {
  tab = open_tab("/")
  tab.click("Add a range")
  tab.type("Range 4", "198.18.9.0/24")
  tab.type("Try an announcement", "198.18.9.0/24")
  tab.type("Range 4", "198.18.8.0/23")
  tab.click("Undo")
  expect tab.value("Range 4") == "198.18.9.0/24"
}

table Control | label: Str {
  block       | "Block 1"
  range       | "Range 2"
  note        | "Note on range 2"
  name        | "Carrier"
  address     | "Holder's address"
}

fn values(tab: BrowserTab) -> List<Text> { Control.all.map(control => tab.value(control.label)) }

test "Undo and Redo pass through the letter as it was each time that she left a field" {
  visits = [each(Control.all), each(Control.all)]
  tab = open_tab("/")
  var versions: List<List<Text>> = [values(tab)]
  for at, control in visits {
    for text in ["{at}", "{at}x"] { tab.type(control.label, text) }
    tab.focus("Try an announcement")
    versions.push(values(tab))
  }

  for version in reverse versions[..versions.size - 1] {
    tab.click("Undo")
    expect values(tab) == version
  }

  for version in versions[1..] {
    tab.click("Redo")
    expect values(tab) == version
  }
}

test "her letter outlasts a click on a sample and a reload" {
  tab = open_tab("/")
  tab.type("Holder", "Tarn")
  tab.click("Start from")
  tab.click("An island co-op with an awkward range")
  tab.reload()
  expect tab.value("Holder") == "Tarn"
}

test "whatever she has changed stays saved until she agrees to replace it" {
  set_time_limit(120s)
  tab = open_tab("/")
  match each(0..5) {
    0 => tab.type("Note on range 2", "x")
    1 => tab.type("Date of letter", "")
    2 => tab.type("Smallest in IPv6", "44")
    3 => tab.click("Remove range 1")
    else => tab.click("In force until revoked")
  }

  hers = tab.stored(:local, "letter")
  tab.reload()
  for sample in Sample.all {
    for target in ["Start from", sample.title, "Keep my letter"] { tab.click(target) }
    expect tab.stored(:local, "letter") == hers
  }

  for target in ["Start from", "A blank letter", "Replace it"] { tab.click(target) }
  expect tab.value("Holder") == ""
  tab.click("Undo")
  expect tab.stored(:local, "letter") == hers
}

test "she can go from one untouched sample to another without being asked" {
  tab = open_tab("/")
  for (sample, block) in [
    (Sample.island, "198.19.64.0/22"),
    (Sample.messy, "198.18.0.0/20"),
    (Sample.blank, ""),
    (Sample.valley, "198.18.0.0/20"),
  ] {
    for target in ["Start from", sample.title] { tab.click(target) }
    expect tab.value("Block 1") == block
  }
}
