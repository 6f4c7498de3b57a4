// No claim covers the markup, so these read back the letter that the page draws.
import addr
import test_tabs { BrowserTab, css, open_tab }
import ../rules/form { Line }
import ../rules/helpers as rule_helpers { form_of }
import ../rules/model { Scatter, extremes }
import ./helpers { Medium, add_sample, decision, open_saved, printed_prefixes, show_on }

with test_tabs

test "a ruler is drawn to scale, and hatched over what's withheld" {
  tab = open_tab("/")
  expect tab.texts(css("#block-1 .stretch b")) == ["7.1", "7.2", "6.1", "7.3", "7.4", "6.2", "7.5"]
  expect tab.texts(css("#block-1 .withheld b")) == ["6.1", "6.2"]
  expect tab.texts(css("#block-1 .quarter"))
    == ["198.18.0.0", "198.18.4.0", "198.18.8.0", "198.18.12.0"]

  // The block has sixteen /24s, so each stretch is measured in those.
  bar = tab.bounding_box(css("#block-1 .bar"))
  boxes = tab.bounding_boxes(css("#block-1 .stretch"))
  unit = bar.width / 16.0
  expect boxes.map(box => ((box.x - bar.x) / unit).to_fixed(1))
    == ["0.0", "4.0", "5.0", "6.0", "8.0", "12.0", "14.0"]
  expect boxes.map(box => (box.width / unit).to_fixed(1))
    == ["4.0", "1.0", "1.0", "2.0", "4.0", "2.0", "2.0"]
}

test "hatching that's too fine to read is drawn again, enlarged" {
  tab = open_tab("/")
  expect tab.texts(css(".detail p")) == ["2001:db8:a0::/43, enlarged"]
  expect tab.texts(css(".detail .stretch b")) == ["7.8", "6.3", "7.9", "7.10"]
  expect tab.attribute(css(".detail polygon"), "points") == "62.5,0 75,0 95,10 5,10"
}

test "two blocks that make one prefix each say that they're part of it" {
  tab = open_tab("/")
  add_sample(tab, :island)
  expect tab.texts(css("#block-2 .stretch, #block-3 .stretch"))
    == ["7.7 part of /22", "7.7 part of /22"]
  expect tab.texts(css(".legend li"))
    == ["May be announced (clause 7)", "Withheld (clause 6)", "Too small to announce (clause 8)"]
}

test "each stretch's shading, label and trial answer agree, in both families" {
  set_time_limit(120s)
  tab = open_saved(
    form_of(["2001:db8::/47", "198.18.0.0/23"], ["2001:db8::/49", "oops", "198.18.1.128/25"])
  )

  for (route, shading, label, expected) in [
    ("2001:db8::/49", "withheld", "6.1", "Excluded by clause 6.1"),
    ("2001:db8:0:8000::/49", "too-small", "7.3", "Excluded by clause 8"),
    ("2001:db8:1::/48", "permitted", "7.4", "Permitted by clause 7.4"),
    ("198.18.0.0/24", "permitted", "7.1", "Permitted by clause 7.1"),
    ("198.18.1.0/25", "too-small", "7.2", "Excluded by clause 8"),
    ("198.18.1.128/25", "withheld", "6.2", "Excluded by clause 6.2"),
  ] {
    expect tab.texts(css(".{shading}[aria-label='Try {route}'] b")) == [label]
    tab.click("Try {route}")
    expect decision(tab) == [expected]
  }

  expect tab.count(css(".stretch")) == 6
}

test "the extreme letters have the model's schedule, and a stretch for each entry" {
  set_time_limit(5m)
  for model in extremes() {
    (tab, schedule) = (open_saved(model.form()), model.schedule())
    expect printed_prefixes(tab) == schedule.map(net => "{net}")
    for at, block in model.held {
      (ruler, nets) = ("#block-{at + 1} > .ruler", schedule.filter(net => net.overlaps(block)))
      expect tab.count(css("{ruler} .permitted")) == nets.count(net => model.permits(net))
      expect tab.count(css("{ruler} .too-small")) == nets.count(net => not model.permits(net))
      expect tab.is_visible(css("{ruler} .withheld")) == model.withheld.any(gap => gap.meets(block))
    }

    tab.close()
  }
}

test "permission that no ruler shows is named below the rulers, on screen and on paper" {
  tab = open_saved(
    form_of(
      ["10.0.0.0/8"],
      [
        "10.0.0.0 - 10.15.255.255", "10.16.1.0 - 10.63.255.255", "10.64.1.0 - 10.111.255.255",
        "10.112.1.0 - 10.159.255.255", "10.160.1.0 - 10.207.255.255", "10.208.1.0 - 10.255.255.255",
      ],
    )
  )

  line = css("#block-1 > .too-thin:last-child")
  expect tab.count(css(".detail")) == 4
  expect tab.texts(css(".detail .permitted b")) == ["7.1", "7.2", "7.3", "7.4"]
  expect tab.texts(line) == ["Also permitted, but too thin to draw: 7.5."]
  tab.set_printing(true)
  expect tab.is_visible(line)
  tab.set_printing(false)

  tab.type("Range 6", "10.208.3.128 - 10.255.255.255")
  expect printed_prefixes(tab)[4..] == ["10.208.0.0/23", "10.208.2.0/24", "10.208.3.0/25"]
  expect tab.texts(line) == ["Also permitted, but too thin to draw: 7.5, 7.6."]
  tab.type("Range 6", "10.208.0.0 - 10.255.255.255")
  expect tab.count(css(".too-thin")) == 0
}

test "each run of permission is shown on one of its block's rulers, or else named below them" (
  scatter: Scatter,
) {
  set_time_limit(5m)
  model = scatter.model()
  tab = open_saved(model.form())
  for at, block in model.held {
    enlarged = addr.parse_nets(tab.texts(css("#block-{at + 1} .detail > p .figures")).join(" "))
    numbers = model.unshown(block, enlarged).join(", ")
    expect tab.texts(css("#block-{at + 1} .too-thin"))
      == if numbers.is_empty() { [] } else { ["Also permitted, but too thin to draw: {numbers}."] }
  }
}

fn is_whole_or_left_out(tab: BrowserTab, route: Str, number: Str) -> Bool {
  stretch = "#block-1 > .ruler [aria-label='Try {route}']"
  room = tab.bounding_box(css(stretch))
  [shown] = tab.texts(css("{stretch} b")) else return true
  label = tab.bounding_box(css("{stretch} b"))
  shown == number and room.x <= label.x and label.x + label.width <= room.x + room.width
}

test "a long item number on a ruler is whole or left out, and those that fit stay" {
  set_time_limit(5m)
  groups = "1305 2605 3905 4c05 5f05 7205 8505 9805 ab05 be05 d105 e405".words().list()
  var form = form_of(["2001:db8::/32"], [])
  form.withheld = groups.map(group => Line { text: "2001:db8:{group}::/48" })
  tab = open_saved(form)
  expect printed_prefixes(tab).size == 148
  for medium in [Medium.a4, Medium.us_letter, Medium.phone, Medium.desktop] {
    show_on(tab, medium)
    for (group, number) in [("b000", "7.111"), ("d800", "7.135"), ("e800", "7.147")] {
      expect is_whole_or_left_out(tab, "2001:db8:{group}::/37", number)
    }
  }

  show_on(tab, :a4)
  labels = tab.texts(css("#block-1 > .ruler b"))
  for number in ["7.1", "7.62", "7.123", "7.148"] { expect labels.has(number) }
}
