import test_tabs { css, open_tab }
import ./helpers { add_sample, is_stamped, open_letter, printed_prefixes }

with test_tabs

test "the stamp stays until the last mistake is fixed" {
  tab = open_tab("/")
  add_sample(tab, :messy)
  tab.click("Draft: 3 things to fix")
  expect tab.is_focused("Block 2")
  tab.click("Use 198.18.32.0/22")
  tab.click("Use 198.18.5.0 – 198.18.6.255")
  expect is_stamped(tab) and tab.is_visible("Draft: 1 thing to fix")
  tab.type("Block 3", "203.0.113.0/24")
  expect not is_stamped(tab) and tab.is_visible("Ready to sign")
  expect printed_prefixes(tab) == [
    "198.18.0.0/22", "198.18.4.0/24", "198.18.7.0/24", "198.18.8.0/21", "198.18.32.0/22",
    "203.0.113.0/24",
  ]
}

test "with no blocks, the first thing to fix is at the button that adds one" {
  tab = open_tab("/")
  for button in ["Remove block 2", "Remove block 1", "Draft: 1 thing to fix"] { tab.click(button) }
  expect tab.is_focused("Add a block")
}

test "a reload keeps a mistake just as it was typed" {
  tab = open_tab("/")
  tab.type("Block 1", "198.18.1.0/20")
  tab.reload()
  expect tab.value("Block 1") == "198.18.1.0/20" and is_stamped(tab)
}

test "Undo takes back each burst of typing, even after she has opened another letter" {
  tab = open_tab("/")
  for text in ["T", "Ta", "Tarn"] { tab.type("Holder", text) }
  for text in ["192.0", "192.0.2.0/24"] { tab.type("Block 1", text) }
  add_sample(tab, :blank)
  expect tab.value("Holder") == ""
  open_letter(tab, 1)
  expect tab.value("Block 1") == "192.0.2.0/24"
  tab.click("Undo")
  expect tab.value("Block 1") == "198.18.0.0/20" and tab.value("Holder") == "Tarn"
  tab.click("Undo")
  expect tab.value("Holder") == "Alder Valley Fiber" and tab.is_disabled("Undo")
  tab.click("Redo")
  expect tab.value("Holder") == "Tarn"
}

test "two tabs edit one letter, and neither can undo the other's work" {
  (first, second) = (open_tab("/"), open_tab("/"))
  first.type("Holder", "Tarn Net")
  second.type("Carrier", "Haul")
  expect first.value("Carrier") == "Haul" and second.value("Holder") == "Tarn Net"
  expect first.is_disabled("Undo")
}

test "the letter can still be edited when it can't be saved" {
  tab = open_tab("/")
  tab.set_storage_full(true)
  tab.type("Holder", "Tarn Net")
  tab.type("Carrier", "Haul")
  expect tab.has_text(css("#clause-1"), "Tarn Net") and tab.has_text(css("#clause-2"), "Haul")
}

test "a printout has only the letter, and a draft's has a watermark" {
  tab = open_tab("/")
  tab.click("Try 198.18.5.0/24")
  tab.set_printing(true)
  for part in [".toolbar", ".editor", ".trial", ".marker", ".watermark"] {
    expect not tab.is_visible(css(part))
  }

  tab.set_printing(false)
  for part in [".toolbar", ".editor", ".trial", ".marker"] { expect tab.is_visible(css(part)) }
  tab.type("Range 1", "198.18.5.0")
  tab.set_printing(true)
  expect is_stamped(tab) and tab.is_visible(css(".watermark"))
}
