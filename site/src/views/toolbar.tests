// What the toolbar says of the letter, and where that leads.
import test_tabs { open_tab }
import ./helpers { add_sample, is_stamped, printed_prefixes }

with test_tabs

test "the stamp stays until the last mistake is fixed" {
  tab = open_tab("/")
  add_sample(tab, :messy)
  tab.click("Draft: 3 things to fix")
  expect tab.is_focused("Block 2")
  tab.click("Use 198.18.32.0/22")
  tab.click("Use 198.18.5.0 – 198.18.6.255")
  expect is_stamped(tab) and tab.is_visible("Draft: 1 thing to fix")
  tab.type("Block 3", "203.0.113.0/24")
  expect not is_stamped(tab) and tab.is_visible("Ready to sign")
  expect printed_prefixes(tab) == [
    "198.18.0.0/22", "198.18.4.0/24", "198.18.7.0/24", "198.18.8.0/21", "198.18.32.0/22",
    "203.0.113.0/24",
  ]
}

test "with no blocks, the first thing to fix is at the button that adds one" {
  tab = open_tab("/")
  for button in ["Remove block 2", "Remove block 1", "Draft: 1 thing to fix"] { tab.click(button) }
  expect tab.is_focused("Add a block")
}
