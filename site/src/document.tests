// Nothing that she has written is lost without her knowing.
import test_tabs { open_tab }

with test_tabs

test "Undo takes back a second visit to a range, and leaves the range withheld" {
  tab = open_tab("/")
  tab.click("Add a range")
  tab.type("Range 4", "198.18.9.0/24")
  tab.type("Try an announcement", "198.18.9.0/24")
  tab.type("Range 4", "198.18.8.0/23")
  tab.click("Undo")
  expect tab.value("Range 4") == "198.18.9.0/24"
}
