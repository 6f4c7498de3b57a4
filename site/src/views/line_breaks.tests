// Where the letter's lines break, on paper and in windows of different widths.
import test_tabs { BrowserTab, css }
import ../rules/grant { Limits }
import ../rules/helpers as rule_helpers { form_of }
import ./helpers { Medium, open_saved, printed_prefixes, show_on }

with test_tabs

// One line of any of the letter's figures is lower than this, and two lines are higher.
const line_and_a_bit = 22.0

// The text of each match that takes more than one line.
fn broken(tab: BrowserTab, selector: Str) -> List<Text> {
  texts = tab.texts(css(selector))
  var found = List<Text>()
  for at, box in tab.bounding_boxes(css(selector)) {
    if box.height > line_and_a_bit { found.push(texts[at]) }
  }

  found
}

const numbers = "td.entry-number .figures"
const prefixes = ":is(td.entry-prefix, .listed) .figures"

// What has to hold of every letter, wherever it's shown.
fn expect_legible(tab: BrowserTab, medium: Medium) {
  show_on(tab, medium)
  expect broken(tab, ".paper .group") == [] and broken(tab, numbers) == []
  if medium.is_wide { expect broken(tab, prefixes) == [] }
  for part in ["html", ".blotter", ".paper", ".clause", ".schedule", ".schedule :is(th, td)"] {
    expect not tab.overflows_horizontally(css(part))
  }
}

test "the prefixes around a /56 are printed whole" {
  tab = open_saved(form_of(["2001:db8::/32"], ["2001:db8:8001:100::/56"]))
  show_on(tab, :a4)
  printed = printed_prefixes(tab)
  expect printed.size == 24 and printed[1] == "2001:db8:8000::/48"
  expect printed[9] == "2001:db8:8001:8000::/49" and printed[23] == "2001:db8:c000::/34"
  expect broken(tab, prefixes) == [] and broken(tab, numbers) == []
}

test "the prefixes around a /48 are printed whole" {
  tab = open_saved(form_of(["2001:db8::/32"], ["2001:db8:1234::/48"]))
  show_on(tab, each(Medium.a4, Medium.us_letter))
  printed = printed_prefixes(tab)
  expect printed.size == 16 and printed[9] == "2001:db8:1280::/41"
  expect broken(tab, prefixes) == [] and broken(tab, numbers) == []
}

test "the prefixes around one address are whole, or on a phone break only after a colon" {
  set_time_limit(120s)
  tab = open_saved(
    form_of(
      ["198.18.0.0/20", "2001:db8::/32"],
      ["198.18.5.64/29", "2001:db8:1111:2222:3333:4444:5555:6666/128"],
    )
  )
  printed = printed_prefixes(tab)
  expect printed.size == 105 and printed[104] == "2001:db8:8000::/33"
  expect printed[45] == "2001:db8:1111:2222:3333:4444:5555:6667/128"
  for medium in [Medium.a4, Medium.desktop, Medium.phone] { expect_legible(tab, medium) }
}

test "prefixes of every length are legible everywhere" {
  set_time_limit(120s)

  // These have the widest digits, and the blocks beside them have the longest sizes.
  groups = each(1..=8)
  ending = if groups < 8 { "::" } else { "" }
  block = "dddd{":dddd".repeat(groups - 1)}{ending}/{groups * 16}"
  tab = open_saved(form_of([block, "200.200.200.200/32", "0.0.0.0/1", "::/1", "8000::/65"], []))
  for medium in Medium.all { expect_legible(tab, medium) }
}

test "over a thousand of the longest entries are legible" {
  set_time_limit(40m)
  hosts = List.filled_by(9, at => "{at + 1}ddd{":dddd".repeat(7)}/128")
  tab = open_saved(form_of(["200.200.200.200/32", "::/0"], hosts))
  expect tab.count(css(numbers)) > 1000
  for medium in [Medium.a4, Medium.small_phone] { expect_legible(tab, medium) }
}

test "the paper has all that a wide window has for each entry, in type no smaller" {
  stem = "2001:db8:1111:2222:3333:4444:5555"
  tab = open_saved(form_of(["198.18.0.0/20", "{stem}:6000/116"], []))
  show_on(tab, :desktop)
  on_screen = tab.bounding_boxes(css("td .group"))
  show_on(tab, :a4)
  expect tab.texts(css("tbody tr")) == [
    "7.1 198.18.0.0/20 198.18.0.0 – 198.18.15.255 4,096 addresses /20 to /24",
    "7.2 {stem}:6000/116 {stem}:6000 – {stem}:6fff 4,096 addresses no, too small",
  ]
  expect tab.bounding_boxes(css("td .group")).map(box => box.height)
    == on_screen.map(box => box.height)
}

test "a prefix that can fit on a phone isn't broken" {
  tab = open_saved(form_of(["2001:db8:8001:8000::/49"], []))
  show_on(tab, :phone)
  expect broken(tab, prefixes) == []
}

test "a prefix stays whole on paper that's narrower than A4" {
  tab = open_saved(form_of(["2001:db8:1111:2222:3333:4444:5555:6666/128"], []))
  show_on(tab, :a4)
  tab.resize(500, 800)
  expect broken(tab, prefixes) == []
}

test "clause 9's prefixes are as legible as clause 7's" {
  set_time_limit(5m)
  stem = "dddd{":dddd".repeat(6)}"
  var form = form_of(["200.200.200.192/27", "{stem}:ddd0/124"], ["{stem}:ddd0/128"])
  form.limits = Limits { ipv4: 32, ipv6: 128 }
  tab = open_saved(form)
  tab.click("Replace this letter")
  tab.type("Block 1", "200.200.200.200/32")
  tab.type("Range 1", "{stem}:ddd9-{stem}:ddde")
  expect tab.count(css(".listed")) == 12
  for medium in Medium.all { expect_legible(tab, medium) }
  show_on(tab, :phone)
  expect broken(tab, ".listed .figures").all(text => text.starts_with(stem))
  show_on(tab, :a4)
  tab.resize(360, 800)
  expect broken(tab, ".listed .figures") == []
}
