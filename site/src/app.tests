// The page as a whole.
import test_tabs { BrowserTab, css, open_tab, wait }
import ./rules/helpers as rule_helpers { form_with_one_range }
import ./views/helpers { add_sample, badges, is_stamped, open_saved, tried }

with test_tabs

test "README.md's example works as it's shown" {
  tab = open_tab("/")
  add_sample(tab, :blank)
  expect is_stamped(tab)
  tab.type("Block 1", "198.18.0.0/20")
  tab.click("Add a range")
  tab.type("Range 1", "198.18.5.0/24")
  expect tab.texts(css("td:is(.entry-number, .entry-prefix, .entry-terms)"))
      .chunks(3)
      .map(row => row.join(" "))
    == [
      "7.1 198.18.0.0/22 /22 to /24",
      "7.2 198.18.4.0/24 /24 only",
      "7.3 198.18.6.0/23 /23 to /24",
      "7.4 198.18.8.0/21 /21 to /24",
    ]

  for (label, text) in [
    ("Holder", "Holder Net"), ("Holder's AS", "AS64500"), ("Carrier", "Carrier Net"),
    ("Carrier's AS", "AS64510"), ("Signed by", "Ada"),
  ] {
    tab.type(label, text)
  }

  expect badges(tab) == ["Ready to sign"] and not is_stamped(tab)
  expect tab.has_text(css("#clause-3"), "from 1 March 2027 through 29 February 2028")
  expect tried(tab, "198.18.9.0/24") == ["Permitted by clause 7.4"]
  expect tried(tab, "198.18.4.0/23") == ["Excluded by clause 6.1"]
  tab.click("Print")
  tab.set_printing(true)
  expect tab.is_visible(css(".sign-here")) and not tab.is_visible(css(".editor"))
}

test "long names and long addresses fit the window" {
  set_time_limit(120s)
  tab = open_tab("/")
  stem = "2001:db8:1111:2222:3333:4444:5555"
  tab.paste("Holder", "W".repeat(90))
  tab.type("Block 2", "")
  tab.paste("Block 2", "{stem}:6600/120")
  tab.type("Range 3", "")
  tab.paste("Range 3", "{stem}:6601-{stem}:6605")
  expect tab.is_visible("{stem}:6600/128")
  for width in [360, 700, 1000, 1100] {
    tab.resize(width, 800)
    for part in ["html", ".editor", ".paper", ".schedule"] {
      expect not tab.overflows_horizontally(css(part))
    }
  }
}

test "clicking and typing at random never breaks the page" {
  set_time_limit(120s)
  open_tab("/").run_random_steps(80)
}

const phone_height = 800

// Whether all of the target is in the window, and above the buttons at its foot.
fn is_in_view(tab: BrowserTab, target: Str) -> Bool {
  box = tab.bounding_box(target)
  box.y >= 0.0 and box.y + box.height <= min(tab.bounding_box(css(".jumps")).y, F64(phone_height))
}

test "on a phone, each button that jumps brings its own place into view" {
  set_time_limit(120s)
  tab = open_saved(form_with_one_range())
  tab.resize(390, phone_height)
  tab.click("Replace this letter")
  for (button, place) in [
    ("See the letter", css(".paper h2", text: "Letter of Authorization")),
    ("Edit", "Block 1"),
    ("Show clause 9", css(".paper h3", text: "9 Letter replaced")),
    ("Edit", "Block 1"),
    ("Show clause 10", css(".paper h3", text: "10 Signature")),
  ] {
    expect not is_in_view(tab, place)
    tab.click(button)
    wait(1s)
    expect is_in_view(tab, place)
  }
}
