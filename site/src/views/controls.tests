// A double click, and a key press, on a button that goes away. undo_keys.tests and test/undo.mjs
// try the text fields' guard.
import test_tabs { css, wait }
import ../rules/helpers as rule_helpers { form_of, form_with_two_ranges }
import ./helpers { open_saved, printed_prefixes, shown_lines }

with test_tabs

test "a double click removes one range, and one Undo brings it back" {
  tab = open_saved(form_with_two_ranges())
  tab.double_click("Remove range 1")
  expect tab.texts(css("#clause-6 .addresses")) == ["198.18.12.0/23"]
  expect printed_prefixes(tab) == ["198.18.0.0/21", "198.18.8.0/22", "198.18.14.0/23"]
  tab.click("Undo")
  expect shown_lines(tab, :withheld) == form_with_two_ranges().withheld
  for _ in 0..2 {
    wait(1s)
    tab.click("Remove range 1")
  }

  expect shown_lines(tab, :withheld) == []
}

test "a double click on a button that takes something away does just what one click does" {
  set_time_limit(5m)

  // Each list, each kind of fix and each caution has another like it to slide into its place.
  form = form_of(
    ["198.18.0.0/23", "2001:db8::/47", "198.19.1.0/22", "198.19.9.0/22"],
    ["198.18.1.0/25", "2001:db8::/49", "", ""],
  )
  button = each(
    "Remove block 1",
    "Remove block 3",
    "Remove block 4",
    "Remove range 1",
    "Remove range 3",
    "Use 198.19.0.0/22",
    "Allow IPv4 down to /25",
  )
  once = open_saved(form)
  once.click(button)
  expected = once.stored(:local, "letter")
  once.close()

  twice = open_saved(form)
  twice.double_click(button)
  expect twice.stored(:local, "letter") == expected
}

test "each key press on a × removes one line, however quick" {
  tab = open_saved(form_of(["198.18.0.0/20"], ["198.18.1.0/24", "198.18.2.0/24", "198.18.3.0/24"]))
  key = each("enter", "space")
  for _ in 0..2 { tab.press_in("Remove range 1", key) }
  expect tab.texts(css("#clause-6 .addresses")) == ["198.18.3.0/24"]
}

test "a × leaves the focus on its list's Add button, even if a second click hits the next ×" {
  tab = open_saved(form_with_two_ranges())
  (button, is_double) =
    each(("Remove range 1", false), ("Remove range 2", false), ("Remove range 1", true))
  if is_double { tab.double_click(button) } else { tab.click(button) }
  expect tab.count(css(".line-withheld")) == 1 and tab.is_focused("Add a range")
}
