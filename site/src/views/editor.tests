import test_tabs { BrowserTab, css, open_tab }
import ../rules/helpers as rule_helpers { form_with_one_range }
import ./helpers { badges, is_stamped, open_replacement, open_saved, open_with }

with test_tabs

test "each field fills in its own place on the letter" {
  tab = open_tab("/")
  for (label, text) in [
    ("Holder", "Tarn Net"), ("Holder's AS", "64501"), ("Holder's address", "1 Tarn Lane"),
    ("Carrier", "Haul"), ("Carrier's AS", "as64502"), ("Carrier's address", "2 Haul Way"),
    ("Date of letter", "2031-01-02"), ("Reference", "R-9"), ("First day", "2031-02-03"),
    ("Last day", "2032-04-05"), ("Signed by", "Ada"), ("Job title", "Chief"),
    ("Contact", "ada@tarn.example"),
  ] {
    tab.type(label, text)
  }

  expect tab.texts(css("#clause-1 .wording")) == ["Tarn Net AS64501 1 Tarn Lane"]
  expect tab.texts(css("#clause-2 .wording")) == ["Haul AS64502 2 Haul Way"]
  expect tab.has_text(css("#clause-3"), "from 3 February 2031 through 5 April 2032")
  expect tab.has_text(css("#clause-4"), "with AS64501 as")
  expect tab.texts(css(".paper header dd")) == ["2 January 2031", "R-9"]
  expect tab.texts(css(".signature div:not(.sign-here) dd")) == ["Ada", "Chief", "ada@tarn.example"]

  tab.type("Routes originate from", "carrier")
  expect tab.has_text(css("#clause-4"), "with AS64502 as")
}

test "a missing last day makes a draft, and never a letter without an end" {
  tab = open_tab("/")
  tab.type("Last day", "")
  expect tab.is_visible("Give a whole date.") and is_stamped(tab)
  expect tab.has_text(css("#clause-3"), "through ________")
  tab.click("In force until revoked")
  expect not is_stamped(tab)
  expect tab.has_text(css("#clause-3"), "until the Holder revokes it")
}

test "a stricter limit changes the wording, the schedule and the hatching together" {
  tab = open_tab("/")
  tab.type("Smallest in IPv4", "23")
  tab.type("Smallest in IPv6", "45")
  expect tab.has_text(css("#clause-8"), "than /23 in IPv4 or /45 in IPv6")
  expect tab.texts(css("tr.too-small td.entry-prefix")) == ["198.18.4.0/24", "2001:db8:a0::/46"]
  expect tab.texts(css("#block-1 .too-small b")) == ["7.2"]
  expect tab.texts(css(".detail .too-small b")) == ["7.8"]
}

test "leftovers that are too small are pointed out, and she can allow them" {
  tab = open_with("198.18.0.0/23", "198.18.1.0/26")
  expect tab.is_visible("2 prefixes are smaller than /24, so 192 addresses can't be announced.")
  expect tab.texts(css("td.entry-terms")) == ["/24 only", "no, too small", "no, too small"]
  tab.click("1 caution")
  expect tab.is_focused(css(".caution"))
  tab.click("Allow IPv4 down to /26")
  expect tab.value("Smallest in IPv4") == "26" and tab.count(css(".caution")) == 0
  expect tab.texts(css("td.entry-terms")) == ["/24 to /26", "/26 only", "/25 to /26"]
}

test "days between the earlier letter and its replacement get one caution" {
  tab = open_replacement()
  tab.type("Last day", "2028-05-31")
  tab.type("First day", "2027-06-01")
  expect badges(tab) == ["Ready to sign"]
  tab.type("First day", "2027-06-04")
  expect badges(tab) == ["Ready to sign", "1 caution"]
  expect tab.texts(css(".caution")) == [
    "Neither this letter nor the one that it replaces is in force from 1 June 2027 through 3 June 2027.",
  ]
}

// The label of each field that has something to fix, and then what it says.
fn complaints(tab: BrowserTab) -> List<Text> { tab.texts(css(".field:has(.danger) > *")) }

test "a missing name and a backward term are each explained at their own field" {
  (label, text, message) = each(
    ("Signed by", "", "Give a name."),
    ("Last day", "2027-01-07", "This is before the first day."),
  )

  tab = open_saved(form_with_one_range())
  tab.type(label, text)
  expect complaints(tab) == [label, message]
}

test "a replacement's reference and carrier are each explained at their own field" {
  tab = open_saved(form_with_one_range())
  tab.click("Replace this letter")
  expect complaints(tab) == ["Reference", "Give the replacement a reference."]
  tab.type("Reference", "loa 17")
  tab.type("Carrier's AS", "AS64511")
  expect badges(tab) == ["Draft: 2 things to fix"]
  expect complaints(tab) == [
    "Carrier's AS",
    "The earlier letter is to AS64510. A letter to one carrier can't revoke another's.",
    "Reference",
    "This is the earlier letter's reference. Give a new one.",
  ]
}

test "she can allow an IPv6 leftover, and one Undo brings its caution back" {
  caution = "1 prefix is smaller than /48, so 32,768 × /64 can't be announced."
  rows = css("td:is(.entry-prefix, .entry-terms)")
  tab = open_saved(form_with_one_range())
  tab.type("Block 1", "2001:db8::/47")
  tab.type("Range 1", "2001:db8::/49")
  expect tab.texts(rows) == ["2001:db8:0:8000::/49", "no, too small", "2001:db8:1::/48", "/48 only"]
  expect tab.texts(css(".caution span")) == [caution]
  tab.click("Allow IPv6 down to /49")
  expect tab.count(css(".caution")) == 0
  expect tab.texts(rows) == ["2001:db8:0:8000::/49", "/49 only", "2001:db8:1::/48", "/48 to /49"]
  tab.click("Undo")
  expect tab.texts(css(".caution span")) == [caution]
}
