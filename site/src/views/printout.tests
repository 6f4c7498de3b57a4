// What's on a printout, and what's left off it. test/printout.mjs also compares real PDFs.
import test_tabs { css, open_tab }
import ./helpers { is_stamped }

with test_tabs

test "a printout has only the letter, and a draft's has a watermark" {
  tab = open_tab("/")
  tab.click("Try 198.18.5.0/24")
  tab.set_printing(true)
  for part in [".toolbar", ".editor", ".trial", ".marker", ".watermark"] {
    expect not tab.is_visible(css(part))
  }

  tab.set_printing(false)
  for part in [".toolbar", ".editor", ".trial", ".marker"] { expect tab.is_visible(css(part)) }
  tab.type("Range 1", "198.18.5.0")
  tab.set_printing(true)
  expect is_stamped(tab) and tab.is_visible(css(".watermark"))
}

test "the dialog isn't printed over the letter" {
  tab = open_tab("/")
  tab.click("Copy as…")
  expect tab.is_visible(css("dialog"))
  tab.set_printing(true)
  expect not tab.is_visible(css("dialog"))
}
