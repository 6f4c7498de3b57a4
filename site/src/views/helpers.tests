import test_tabs { BrowserTab, css, open_tab }

// Opens the first sample, cut down to one block and one range.
pub fn open_with(block: Str, range: Str) -> BrowserTab {
  tab = open_tab("/")
  for name in ["block 2", "range 3", "range 2"] { tab.click("Remove {name}") }
  tab.type("Block 1", block)
  tab.type("Range 1", range)
  tab
}

pub fn printed_prefixes(tab: BrowserTab) -> List<Text> { tab.texts(css("td.entry-prefix")) }

pub fn is_stamped(tab: BrowserTab) -> Bool { tab.is_visible(css(".stamp")) }
