// The page as a whole.
import test_tabs { BrowserTab, css, open_tab, wait }
import ./rules/helpers as rule_helpers { form_with_one_range }
import ./views/helpers { open_saved }

with test_tabs

test "long names and long addresses fit the window" {
  set_time_limit(120s)
  tab = open_tab("/")
  stem = "2001:db8:1111:2222:3333:4444:5555"
  tab.paste("Holder", "W".repeat(90))
  tab.type("Block 2", "")
  tab.paste("Block 2", "{stem}:6600/120")
  tab.type("Range 3", "")
  tab.paste("Range 3", "{stem}:6601-{stem}:6605")
  expect tab.is_visible("{stem}:6600/128")
  for width in [360, 700, 1000, 1100] {
    tab.resize(width, 800)
    for part in ["html", ".editor", ".paper", ".schedule"] {
      expect not tab.overflows_horizontally(css(part))
    }
  }
}

test "clicking and typing at random never breaks the page" {
  set_time_limit(120s)
  open_tab("/").run_random_steps(80)
}

const phone_height = 800

// Whether all of the target is in the window, and above the buttons at its foot.
fn is_in_view(tab: BrowserTab, target: Str) -> Bool {
  box = tab.bounding_box(target)
  box.y >= 0.0 and box.y + box.height <= min(tab.bounding_box(css(".jumps")).y, F64(phone_height))
}

test "on a phone, each button that jumps brings its own place into view" {
  set_time_limit(120s)
  tab = open_saved(form_with_one_range())
  tab.resize(390, phone_height)
  tab.click("Replace this letter")
  for (button, place) in [
    ("See the letter", css(".paper h2", text: "Letter of Authorization")),
    ("Edit", "Block 1"),
    ("Show clause 9", css(".paper h3", text: "9 Letter replaced")),
    ("Edit", "Block 1"),
    ("Show clause 10", css(".paper h3", text: "10 Signature")),
  ] {
    expect not is_in_view(tab, place)
    tab.click(button)
    wait(1s)
    expect is_in_view(tab, place)
  }
}
