// Nothing that she has written is lost without her knowing.
import test_tabs { BrowserTab, open_tab }

with test_tabs

test "Undo takes back a second visit to a range, and leaves the range withheld" {
  tab = open_tab("/")
  tab.click("Add a range")
  tab.type("Range 4", "198.18.9.0/24")
  tab.type("Try an announcement", "198.18.9.0/24")
  tab.type("Range 4", "198.18.8.0/23")
  tab.click("Undo")
  expect tab.value("Range 4") == "198.18.9.0/24"
}

table Control | label: Str {
  block       | "Block 1"
  range       | "Range 2"
  note        | "Note on range 2"
  name        | "Carrier"
  address     | "Holder's address"
}

fn values(tab: BrowserTab) -> List<Text> { Control.all.map(control => tab.value(control.label)) }

test "Undo and Redo pass through the letter as it was each time that she left a field" {
  visits = [each(Control.all), each(Control.all)]
  tab = open_tab("/")
  var versions: List<List<Text>> = [values(tab)]
  for at, control in visits {
    for text in ["{at}", "{at}x"] { tab.type(control.label, text) }
    tab.focus("Try an announcement")
    versions.push(values(tab))
  }

  for version in reverse versions[..versions.size - 1] {
    tab.click("Undo")
    expect values(tab) == version
  }

  for version in versions[1..] {
    tab.click("Redo")
    expect values(tab) == version
  }
}

test "her letter outlasts a click on a sample and a reload" {
  tab = open_tab("/")
  tab.type("Holder", "Tarn")
  tab.click("Start from")
  tab.click("An island co-op with an awkward range")
  tab.reload()
  expect tab.value("Holder") == "Tarn"
}
