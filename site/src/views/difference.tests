import test_tabs { BrowserTab, css }
import ./helpers { differences, must_stop, open_replacement }

with test_tabs

fn add_line(tab: BrowserTab, button: Str, label: Str, text: Str) {
  tab.click(button)
  tab.type(label, text)
}

test "a fresh replacement changes nothing" {
  expect differences(open_replacement()) == ["None", "None", "None"]
}

test "a moved range is withdrawn from one entry and added to another, in the plain text too" {
  tab = open_replacement()
  tab.type("Range 1", "198.18.5.0/24")
  expect tab.texts(css("#clause-9 dt")) == ["Withdrawn", "Added", "No longer whole"]
  expect differences(tab) == ["198.18.5.0/24", "198.18.12.0/23", "{must_stop} 198.18.0.0/21"]
  for target in ["Copy as…", css("[role=tabpanel] button")] { tab.click(target) }
  expect (tab.copied() else "").contains("""
    (reference R1).
      Withdrawn:
        198.18.5.0/24
      Added:
        198.18.12.0/23
      No longer whole:
        {must_stop}
        198.18.0.0/21

    10. SIGNATURE
    """)
}

test "leftovers that are too small are withdrawn too, until she allows them" {
  tab = open_replacement()
  add_line(tab, "Add a range", "Range 2", "198.18.5.64/29")
  expect differences(tab) == ["198.18.5.0/24", "None", "{must_stop} 198.18.0.0/21"]
  tab.click("Allow IPv4 down to /29")
  expect differences(tab) == [
    "198.18.5.64/29",
    "None",
    "{must_stop} 198.18.0.0/21",
    "The smallest piece in IPv4 changes from /24 to /29.",
  ]
}

test "a stricter limit withdraws the entries that it makes too small" {
  tab = open_replacement()
  tab.type("Smallest in IPv4", "22")
  expect differences(tab)
    == ["198.18.14.0/23", "None", "None", "The smallest piece in IPv4 changes from /24 to /22."]
}

test "a block that's only split changes nothing, but a new one and a new origin do" {
  tab = open_replacement()
  tab.type("Block 1", "198.18.0.0/21")
  add_line(tab, "Add a block", "Block 2", "198.18.8.0/21")
  add_line(tab, "Add a block", "Block 3", "2001:db8::/32")
  add_line(tab, "Add a range", "Range 2", "2001:db8:8000::/33")
  tab.type("Routes originate from", "carrier")
  expect differences(tab)
    == ["None", "2001:db8::/33", "None", "The origin changes from AS64500 to AS64510."]
}

test "the clause follows her edits on a draft too" {
  tab = open_replacement()
  tab.type("Block 1", "198.18.1.0/20")
  expect differences(tab) == ["198.18.0.0/21 198.18.8.0/22 198.18.14.0/23", "None", "None"]
}
