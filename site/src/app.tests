import test_tabs { BrowserTab, css, open_tab, wait }
import ./rules/helpers as rule_helpers { form_with_one_range }
import ./views/helpers { add_sample, open_saved }

with test_tabs

test "the first screen is a finished letter" {
  tab = open_tab("/")
  expect tab.count(css(".stamp")) == 0
  expect tab.texts(css("#clause-1 .wording"))
    == ["Alder Valley Fiber AS64500 14 Mill Race Road Alder Falls"]
  expect tab.texts(css("#clause-2 .wording"))
    == ["Longwater Transit AS64510 900 Cable Street Port Meridian"]
  expect tab.texts(css(".item")) == [
    "5.1 198.18.0.0/20 Subscribers 4,096 addresses",
    "5.2 2001:db8::/40 Whole network 256 × /48",
    "6.1 198.18.5.0/24 County hospital 256 addresses",
    "6.2 198.18.12.0/23 School district 512 addresses",
    "6.3 2001:db8:a4::/46 County hospital 4 × /48",
  ]
}

test "the schedule has the prefixes that were worked out by hand" {
  tab = open_tab("/")
  expect tab.texts(css("td.entry-prefix")) == [
    "198.18.0.0/22", "198.18.4.0/24", "198.18.6.0/23", "198.18.8.0/22", "198.18.14.0/23",
    "2001:db8::/41", "2001:db8:80::/43", "2001:db8:a0::/46", "2001:db8:a8::/45", "2001:db8:b0::/44",
    "2001:db8:c0::/42",
  ]
  expect tab.texts(css("tbody tr:nth-child(3) td"))
    == ["7.3", "198.18.6.0/23", "198.18.6.0 – 198.18.7.255", "512 addresses", "/23 to /24"]
  expect tab.texts(css(".total")) == [
    "IPv4: 4,096 addresses held, less 768 addresses withheld, leaves 3,328 addresses.",
    "IPv6: 256 × /48 held, less 4 × /48 withheld, leaves 252 × /48.",
  ]
}

test "a ruler is drawn to scale, and hatched over what's withheld" {
  tab = open_tab("/")
  expect tab.texts(css("#block-1 .stretch b")) == ["7.1", "7.2", "6.1", "7.3", "7.4", "6.2", "7.5"]
  expect tab.texts(css("#block-1 .withheld b")) == ["6.1", "6.2"]
  expect tab.texts(css("#block-1 .quarter"))
    == ["198.18.0.0", "198.18.4.0", "198.18.8.0", "198.18.12.0"]

  // The block has sixteen /24s, so each stretch is measured in those.
  bar = tab.bounding_box(css("#block-1 .bar"))
  boxes = tab.bounding_boxes(css("#block-1 .stretch"))
  unit = bar.width / 16.0
  expect boxes.map(box => ((box.x - bar.x) / unit).to_fixed(1))
    == ["0.0", "4.0", "5.0", "6.0", "8.0", "12.0", "14.0"]
  expect boxes.map(box => (box.width / unit).to_fixed(1))
    == ["4.0", "1.0", "1.0", "2.0", "4.0", "2.0", "2.0"]
}

test "hatching that's too fine to read is drawn again, enlarged" {
  tab = open_tab("/")
  expect tab.texts(css(".detail p")) == ["2001:db8:a0::/43, enlarged"]
  expect tab.texts(css(".detail .stretch b")) == ["7.8", "6.3", "7.9", "7.10"]
  expect tab.attribute(css(".detail polygon"), "points") == "62.5,0 75,0 95,10 5,10"
}

test "long names and long addresses fit the window" {
  set_time_limit(120s)
  tab = open_tab("/")
  stem = "2001:db8:1111:2222:3333:4444:5555"
  tab.paste("Holder", "W".repeat(90))
  tab.type("Block 2", "")
  tab.paste("Block 2", "{stem}:6600/120")
  tab.type("Range 3", "")
  tab.paste("Range 3", "{stem}:6601-{stem}:6605")
  expect tab.is_visible("{stem}:6600/128")
  for width in [360, 700, 1000, 1100] {
    tab.resize(width, 800)
    for part in ["html", ".editor", ".paper", ".schedule"] {
      expect not tab.overflows_horizontally(css(part))
    }
  }
}

test "clicking and typing at random never breaks the page" {
  set_time_limit(120s)
  open_tab("/").run_random_steps(80)
}

test "two blocks that make one prefix each say that they're part of it" {
  tab = open_tab("/")
  add_sample(tab, :island)
  expect tab.texts(css("#block-2 .stretch, #block-3 .stretch"))
    == ["7.7 part of /22", "7.7 part of /22"]
  expect tab.texts(css(".legend li"))
    == ["May be announced (clause 7)", "Withheld (clause 6)", "Too small to announce (clause 8)"]
}

const phone_height = 800

// Whether all of the target is in the window, and above the buttons at its foot.
fn is_in_view(tab: BrowserTab, target: Str) -> Bool {
  box = tab.bounding_box(target)
  box.y >= 0.0 and box.y + box.height <= min(tab.bounding_box(css(".jumps")).y, F64(phone_height))
}

test "on a phone, each button that jumps brings its own place into view" {
  set_time_limit(120s)
  tab = open_saved(form_with_one_range())
  tab.resize(390, phone_height)
  tab.click("Replace this letter")
  for (button, place) in [
    ("See the letter", css(".paper h2", text: "Letter of Authorization")),
    ("Edit", "Block 1"),
    ("Show clause 9", css(".paper h3", text: "9 Letter replaced")),
    ("Edit", "Block 1"),
    ("Show clause 10", css(".paper h3", text: "10 Signature")),
  ] {
    expect not is_in_view(tab, place)
    tab.click(button)
    wait(1s)
    expect is_in_view(tab, place)
  }
}
