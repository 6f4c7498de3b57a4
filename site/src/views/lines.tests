// Adding, correcting and removing a line.
import test_tabs { css, open_tab }
import ../rules/helpers as rule_helpers { form_with_one_range }
import ./helpers { badges, is_stamped, open_saved, open_with, printed_prefixes }

with test_tabs

test "a new range takes the focus, and breaks the block as it's typed" {
  tab = open_with("198.18.0.0/22", "198.18.0.0/24")
  tab.click("Add a range")
  expect tab.is_focused("Range 2") and not is_stamped(tab)
  tab.type("Range 2", "198.18.2.128 - 198.18.3.63")
  expect printed_prefixes(tab)
    == ["198.18.1.0/24", "198.18.2.0/25", "198.18.3.64/26", "198.18.3.128/25"]
}

test "a misaligned block stays as typed, and a draft, until she picks a fix" {
  tab = open_with("198.18.6.0/22", "198.18.7.0/24")
  tab.focus("Holder")
  expect tab.value("Block 1") == "198.18.6.0/22" and is_stamped(tab)
  expect tab.is_visible("A /22 can't start at 198.18.6.0.")
  expect tab.has_text(css("#clause-5 .unread"), "“198.18.6.0/22” can't be used as written")
  expect printed_prefixes(tab).is_empty() and tab.count(css(".ruler")) == 0
  tab.click("Use 198.18.6.0/23")
  expect printed_prefixes(tab) == ["198.18.6.0/24"] and not is_stamped(tab)
}

test "the letter owns up to a range that it couldn't withhold" {
  tab = open_with("198.18.0.0/22", "198.18.1/24")
  expect is_stamped(tab) and tab.is_visible("Draft: do not sign")
  expect tab.texts(css("#clause-6 .unread"))
    == ["“198.18.1/24” can't be used as written, and isn't counted as withheld."]
}

test "removing a line leaves the others as they were" {
  tab = open_tab("/")
  tab.click("Remove range 2")
  expect tab.value("Range 2") == "2001:db8:a4::/46"
  expect tab.texts(css("#clause-6 .addresses")) == ["198.18.5.0/24", "2001:db8:a4::/46"]
}

test "a letter with no blocks is a draft that allows nothing" {
  tab = open_with("192.0.2.0/24", "192.0.2.0/25")
  tab.click("Remove block 1")
  expect is_stamped(tab) and tab.is_visible("List at least one block.")
  expect tab.has_text(css("#clause-7"), "nothing may be announced")
}

test "each mistake in a block has its own message, and no fix is offered" {
  (text, note, message) = each(
    ("198.18.0.0", "", "Add a slash and a length. A single address is /32."),
    ("2001:db8::/129", "", "An IPv6 length is a plain number from 0 to 128."),
    ("198.18.0.0 - 2001:db8::", "", "One end is IPv4, and the other is IPv6."),
    ("198.18.0.0 -", "", "An address is missing."),
    ("", "North", "This line has a note, but no addresses."),
  )

  tab = open_saved(form_with_one_range())
  tab.type("Block 1", text)
  tab.type("Note on block 1", note)
  expect badges(tab) == ["Draft: 1 thing to fix"]
  expect tab.texts(css(".line-held .complaint")) == [message]
  expect tab.count(css(".complaint button")) == 0
}
