// A withheld range that lies outside her blocks, wholly or in part.
import test_tabs { css, role }
import ../rules/helpers as rule_helpers { form_of }
import ./helpers { badges, is_stamped, open_saved, open_with, outside_advice, printed_prefixes }

with test_tabs

test "a mistyped range that misses her blocks makes a draft, until she corrects it" {
  tab = open_saved(form_of(["198.18.0.0/20"], ["198.81.5.0/24"]))
  expect badges(tab) == ["Draft: 1 thing to fix"] and is_stamped(tab)
  expect tab.texts(css(".line-withheld .complaint")) == [outside_advice]
  expect tab.value("Range 1") == "198.81.5.0/24"
  expect tab.texts(css("#clause-6 .addresses")) == ["198.81.5.0/24"]
  expect printed_prefixes(tab) == ["198.18.0.0/20"]
  tab.click("Copy as…")
  tab.click(role(:tab, "Cisco IOS"))
  expect tab.texts(role(:tabpanel)) == ["A draft has no router filter. Fix the letter first."]
  tab.click("Close")

  tab.type("Range 1", "198.18.5.0/24")
  expect badges(tab) == ["Ready to sign"]
  expect printed_prefixes(tab)
    == ["198.18.0.0/22", "198.18.4.0/24", "198.18.6.0/23", "198.18.8.0/21"]
  tab.click("Undo")
  expect badges(tab) == ["Draft: 1 thing to fix"]
}

test "one address in her blocks is enough for a range" {
  tab = open_with("198.18.0.0/20", "198.18.15.255 - 198.18.16.255")
  expect badges(tab) == ["Ready to sign", "2 cautions"]
  expect tab.is_visible("198.18.15.255 – 198.18.16.255 reaches beyond your blocks.")
  for range in ["198.18.16.0/24", "2001:db8::/48"] {
    tab.type("Range 1", range)
    expect badges(tab) == ["Draft: 1 thing to fix"]
  }
}

test "a range isn't called outside a block that can't be read" {
  tab = open_with("198.18.1.0/20", "198.81.5.0/24")
  expect badges(tab) == ["Draft: 1 thing to fix"]
  expect tab.texts(css(".complaint small")) == ["A /20 can't start at 198.18.1.0."]
  tab.type("Block 1", "198.18.0.0/20")
  expect badges(tab) == ["Draft: 1 thing to fix"]
  expect tab.texts(css(".complaint small")) == [outside_advice]
}
