// A block that's typed as its first and last address.
import test_tabs { BrowserTab, css, role }
import ../rules/helpers as rule_helpers { form_of }
import ./helpers { badges, is_stamped, open_saved, open_with, paper, printed_prefixes, tried }

with test_tabs

test "a block that's typed by its ends is printed as a prefix, and stays as it was typed" {
  tab = open_saved(form_of([""], ["198.18.12.0/23"]))
  tab.type("Block 1", "198.18.0.0 - 198.18.15.255")
  tab.reload()
  expect badges(tab) == ["Ready to sign"] and tab.value("Block 1") == "198.18.0.0 - 198.18.15.255"
  expect tab.texts(css("#clause-5 .item")) == ["5.1 198.18.0.0/20 4,096 addresses"]
  expect tab.is_visible(css("[aria-label='Ruler of 198.18.0.0/20']"))
  expect printed_prefixes(tab) == ["198.18.0.0/21", "198.18.8.0/22", "198.18.14.0/23"]
  expect tab.has_text(css("footer:has(#add-held)"), "first address – last address")
}

// The plain text and both filters.
fn copies(tab: BrowserTab) -> List<Text> {
  var copied = List<Text>()
  tab.click("Copy as…")
  for title in ["Plain text", "Cisco IOS", "Junos"] {
    for target in [role(:tab, title), css("[role=tabpanel] button")] { tab.click(target) }
    copied.push(tab.copied() else panic("{title} was copied"))
  }

  tab.click("Close")
  copied
}

test "it gives the same letter, filters and answers, but a trial is still a prefix" {
  tab = open_saved(form_of(["198.18.0.0/20"], ["198.18.12.0/23"]))
  (printed, copied) = (paper(tab), copies(tab))
  tab.type("Block 1", each("198.18.0.0-198.18.15.255", "198.18.0.0 – 198.18.15.255"))
  expect paper(tab) == printed and copies(tab) == copied
  expect tried(tab, "198.18.8.0/22") == ["Permitted by clause 7.2"]
  expect tried(tab, "198.18.16.0/24") == ["Excluded by clause 5"]
  tab.type("Try an announcement", "198.18.0.0 - 198.18.7.255")
  expect tab.count(css(".decision")) == 0
}

test "an IPv6 block can be typed by its ends" {
  tab = open_with("2001:db8:: - 2001:db8:ffff:ffff:ffff:ffff:ffff:ffff", "2001:db8:8000::/33")
  expect tab.texts(css("#clause-5 .addresses")) == ["2001:db8::/32"]
  expect printed_prefixes(tab) == ["2001:db8::/33"] and badges(tab) == ["Ready to sign"]
}

test "ends that aren't one prefix's stay as typed, and a draft, until she splits the block" {
  tab = open_with("198.18.0.0 - 198.18.11.255", "198.18.0.0/22")
  expect badges(tab) == ["Draft: 1 thing to fix"] and is_stamped(tab)
  expect tab.value("Block 1") == "198.18.0.0 - 198.18.11.255"
  expect tab.has_text(css(".complaint"), "this takes 2: 198.18.0.0/21, 198.18.8.0/22.")
  expect tab.texts(css("#clause-5 .unread"))
    == ["“198.18.0.0 - 198.18.11.255” can't be used as written, and isn't counted as held."]
  expect printed_prefixes(tab).is_empty() and tab.count(css(".ruler")) == 0
  tab.type("Block 1", "198.18.0.0/21")
  tab.click("Add a block")
  tab.type("Block 2", "198.18.8.0/22")
  expect badges(tab) == ["Ready to sign"]
}

test "a block's ends aren't swapped until she asks" {
  tab = open_with("198.18.15.255 - 198.18.0.0", "198.18.8.0/21")
  expect is_stamped(tab) and tab.is_visible("This range ends before it starts.")
  tab.click("Use 198.18.0.0 – 198.18.15.255")
  expect printed_prefixes(tab) == ["198.18.0.0/21"] and not is_stamped(tab)
}
