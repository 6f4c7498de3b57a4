// No claim covers the markup, so these read back the letter that the page draws.
import addr
import test_tabs { css }
import ../rules/helpers as rule_helpers { form_of }
import ../rules/model { Scatter, extremes }
import ./helpers { decision, open_saved, printed_prefixes }

with test_tabs

test "each stretch's shading, label and trial answer agree, in both families" {
  set_time_limit(120s)
  tab = open_saved(
    form_of(["2001:db8::/47", "198.18.0.0/23"], ["2001:db8::/49", "oops", "198.18.1.128/25"])
  )

  for (route, shading, label, expected) in [
    ("2001:db8::/49", "withheld", "6.1", "Excluded by clause 6.1"),
    ("2001:db8:0:8000::/49", "too-small", "7.3", "Excluded by clause 8"),
    ("2001:db8:1::/48", "permitted", "7.4", "Permitted by clause 7.4"),
    ("198.18.0.0/24", "permitted", "7.1", "Permitted by clause 7.1"),
    ("198.18.1.0/25", "too-small", "7.2", "Excluded by clause 8"),
    ("198.18.1.128/25", "withheld", "6.2", "Excluded by clause 6.2"),
  ] {
    expect tab.texts(css(".{shading}[aria-label='Try {route}'] b")) == [label]
    tab.click("Try {route}")
    expect decision(tab) == [expected]
  }

  expect tab.count(css(".stretch")) == 6
}

test "the extreme letters have the model's schedule, and a stretch for each entry" {
  set_time_limit(5m)
  for model in extremes() {
    (tab, schedule) = (open_saved(model.form()), model.schedule())
    expect printed_prefixes(tab) == schedule.map(net => "{net}")
    for at, block in model.held {
      (ruler, nets) = ("#block-{at + 1} > .ruler", schedule.filter(net => net.overlaps(block)))
      expect tab.count(css("{ruler} .permitted")) == nets.count(net => model.permits(net))
      expect tab.count(css("{ruler} .too-small")) == nets.count(net => not model.permits(net))
      expect tab.is_visible(css("{ruler} .withheld")) == model.withheld.any(gap => gap.meets(block))
    }

    tab.close()
  }
}

test "permission that no ruler shows is named below the rulers, on screen and on paper" {
  tab = open_saved(
    form_of(
      ["10.0.0.0/8"],
      [
        "10.0.0.0 - 10.15.255.255", "10.16.1.0 - 10.63.255.255", "10.64.1.0 - 10.111.255.255",
        "10.112.1.0 - 10.159.255.255", "10.160.1.0 - 10.207.255.255", "10.208.1.0 - 10.255.255.255",
      ],
    )
  )

  line = css("#block-1 > .too-thin:last-child")
  expect tab.count(css(".detail")) == 4
  expect tab.texts(css(".detail .permitted b")) == ["7.1", "7.2", "7.3", "7.4"]
  expect tab.texts(line) == ["Also permitted, but too thin to draw: 7.5."]
  tab.set_printing(true)
  expect tab.is_visible(line)
  tab.set_printing(false)

  tab.type("Range 6", "10.208.3.128 - 10.255.255.255")
  expect printed_prefixes(tab)[4..] == ["10.208.0.0/23", "10.208.2.0/24", "10.208.3.0/25"]
  expect tab.texts(line) == ["Also permitted, but too thin to draw: 7.5, 7.6."]
  tab.type("Range 6", "10.208.0.0 - 10.255.255.255")
  expect tab.count(css(".too-thin")) == 0
}

test "each run of permission is shown on one of its block's rulers, or else named below them" (
  scatter: Scatter,
) {
  set_time_limit(5m)
  model = scatter.model()
  tab = open_saved(model.form())
  for at, block in model.held {
    enlarged = addr.parse_nets(tab.texts(css("#block-{at + 1} .detail > p .figures")).join(" "))
    numbers = model.unshown(block, enlarged).join(", ")
    expect tab.texts(css("#block-{at + 1} .too-thin"))
      == if numbers.is_empty() { [] } else { ["Also permitted, but too thin to draw: {numbers}."] }
  }
}
