// What the paper says. line_breaks.tests measures how it's laid out.
import test_tabs { css, open_tab }
import ../rules/helpers as rule_helpers { form_with_two_ranges }
import ./helpers { open_saved, printed_prefixes, show_on }

with test_tabs

test "the first screen is a finished letter" {
  tab = open_tab("/")
  expect tab.count(css(".stamp")) == 0
  expect tab.texts(css("#clause-1 .wording"))
    == ["Alder Valley Fiber AS64500 14 Mill Race Road Alder Falls"]
  expect tab.texts(css("#clause-2 .wording"))
    == ["Longwater Transit AS64510 900 Cable Street Port Meridian"]
  expect tab.texts(css(".item")) == [
    "5.1 198.18.0.0/20 Subscribers 4,096 addresses",
    "5.2 2001:db8::/40 Whole network 256 × /48",
    "6.1 198.18.5.0/24 County hospital 256 addresses",
    "6.2 198.18.12.0/23 School district 512 addresses",
    "6.3 2001:db8:a4::/46 County hospital 4 × /48",
  ]
}

test "the schedule has the prefixes that were worked out by hand" {
  tab = open_tab("/")
  expect printed_prefixes(tab) == [
    "198.18.0.0/22", "198.18.4.0/24", "198.18.6.0/23", "198.18.8.0/22", "198.18.14.0/23",
    "2001:db8::/41", "2001:db8:80::/43", "2001:db8:a0::/46", "2001:db8:a8::/45", "2001:db8:b0::/44",
    "2001:db8:c0::/42",
  ]
  expect tab.texts(css("tbody tr:nth-child(3) td"))
    == ["7.3", "198.18.6.0/23", "198.18.6.0 – 198.18.7.255", "512 addresses", "/23 to /24"]
  expect tab.texts(css(".total")) == [
    "IPv4: 4,096 addresses held, less 768 addresses withheld, leaves 3,328 addresses.",
    "IPv6: 256 × /48 held, less 4 × /48 withheld, leaves 252 × /48.",
  ]
}

test "the box that she signs names the letter" {
  tab = open_saved(form_with_two_ranges())
  tab.click("Remove range 2")
  show_on(tab, :a4)
  expect tab.texts(css(".clause:has(.sign-here) .wording")) == [
    "I am authorized to sign for Holder Net this letter to Carrier Net, dated 8 January 2027 (reference LOA 17).",
  ]
}
