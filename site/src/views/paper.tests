// Where the letter's lines break, on paper and in windows of different widths.
import test_tabs { BrowserTab, css }
import ../rules/helpers as rule_helpers { form_of }
import ./helpers { open_saved, printed_prefixes }

with test_tabs

// A sheet's width is that inside its margins.
table Medium | width: Int | is_paper: Bool {
  a4         | 687        | true
  us_letter  | 710        | true
  desktop    | 1440       | false
  phone      | 390        | false
}

fn show_on(tab: BrowserTab, medium: Medium) {
  tab.resize(medium.width, 800)
  tab.set_printing(medium.is_paper)
}

// One line of any of the letter's figures is lower than this, and two lines are higher.
const line_and_a_bit = 22.0

// The text of each match that takes more than one line.
fn broken(tab: BrowserTab, selector: Str) -> List<Text> {
  texts = tab.texts(css(selector))
  var found = List<Text>()
  for at, box in tab.bounding_boxes(css(selector)) {
    if box.height > line_and_a_bit { found.push(texts[at]) }
  }

  found
}

const numbers = "td.entry-number .figures"
const prefixes = "td.entry-prefix .figures"

test "the prefixes around a /56 are printed whole" {
  tab = open_saved(form_of(["2001:db8::/32"], ["2001:db8:8001:100::/56"]))
  show_on(tab, :a4)
  printed = printed_prefixes(tab)
  expect printed.size == 24 and printed[1] == "2001:db8:8000::/48"
  expect printed[9] == "2001:db8:8001:8000::/49" and printed[23] == "2001:db8:c000::/34"
  expect broken(tab, prefixes) == [] and broken(tab, numbers) == []
}

test "the prefixes around a /48 are printed whole" {
  tab = open_saved(form_of(["2001:db8::/32"], ["2001:db8:1234::/48"]))
  show_on(tab, each(Medium.a4, Medium.us_letter))
  printed = printed_prefixes(tab)
  expect printed.size == 16 and printed[9] == "2001:db8:1280::/41"
  expect broken(tab, prefixes) == [] and broken(tab, numbers) == []
}

test "the prefixes around one address are whole, or on a phone break only after a colon" {
  set_time_limit(120s)
  tab = open_saved(
    form_of(
      ["198.18.0.0/20", "2001:db8::/32"],
      ["198.18.5.64/29", "2001:db8:1111:2222:3333:4444:5555:6666/128"],
    )
  )
  medium = each(Medium.a4, Medium.desktop, Medium.phone)
  show_on(tab, medium)
  printed = printed_prefixes(tab)
  expect printed.size == 105 and printed[104] == "2001:db8:8000::/33"
  expect printed[45] == "2001:db8:1111:2222:3333:4444:5555:6667/128"
  expect broken(tab, numbers) == [] and broken(tab, ".group") == []
  if medium != :phone { expect broken(tab, prefixes) == [] }
  expect not tab.overflows_horizontally(css("html, .blotter, .paper, .schedule"))
}
