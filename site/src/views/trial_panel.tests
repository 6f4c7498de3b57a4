import test_tabs { css, open_tab, role }
import ../rules/helpers as rule_helpers { form_with_one_range }
import ./helpers { decision, open_replacement, open_saved, tried }

with test_tabs

test "with no trial typed, it offers a block, the last entry and a piece of the first" {
  tab = open_saved(form_with_one_range())
  expect tab.texts(css(".examples button")) == ["198.18.0.0/20", "198.18.8.0/21", "198.18.2.0/23"]
  (example, expected) = each(
    ("198.18.0.0/20", "Excluded by clause 6.1"),
    ("198.18.8.0/21", "Permitted by clause 7.4"),
    ("198.18.2.0/23", "Permitted by clause 7.1"),
  )

  tab.click(role(:button, example))
  expect decision(tab) == [expected]
}

test "with no block, it has nothing to offer" {
  tab = open_saved(form_with_one_range())
  tab.click("Remove block 1")
  expect tab.texts(css(".answer")) == ["List a block, and then try a route against it."]
}

test "a permitted route cites its entry, and is marked on its own ruler" {
  tab = open_tab("/")
  tab.type("Try an announcement", "198.18.9.0/24")
  expect tab.texts(css(".decision p"))
    == ["Permitted by clause 7.4 198.18.9.0/24 is a piece of 198.18.8.0/22."]
  expect tab.texts(css(".cited .entry-prefix")) == ["198.18.8.0/22"]
  expect tab.count(css(".cited")) == 1 and tab.count(css(".marker")) == 1
  style = tab.attribute(css("#block-1 .marker"), "style") else ""
  expect style.contains("left: 56.25%") and style.contains("width: 6.25%")
}

test "an exclusion quotes and highlights the clause as it's printed" {
  (label, text, number) = each(
    ("Try an announcement", "198.18.9.0/25", 8),
    ("Try an announcement", "203.0.113.0/24", 5),
    ("From origin", "AS64510", 4),
    ("On day", "1999-12-31", 3),
  )

  tab = open_tab("/")
  tab.type("Try an announcement", "198.18.9.0/24")
  tab.type(label, text)
  expect decision(tab) == ["Excluded by clause {number}"]
  expect tab.texts(css("blockquote"))
    == tab.texts(css("#clause-{number}.cited .wording")).map(words => "“{words}”")
}

test "clicking the hatching tries it, and the answer follows later edits" {
  tab = open_tab("/")
  tab.click("Try 198.18.12.0/23")
  expect decision(tab) == ["Excluded by clause 6.2"]
  expect tab.texts(css(".cited i")) == ["School district"]
  tab.click("Remove range 1")
  expect decision(tab) == ["Excluded by clause 6.1"]
  tab.click("Remove range 1")
  expect decision(tab) == ["Permitted by clause 7.1"]
}

test "a misaligned trial gets no verdict until it's fixed" {
  tab = open_tab("/")
  tab.type("Try an announcement", "198.18.6.0/22")
  expect tab.count(css(".decision, .cited, .marker")) == 0
  tab.click("Use 198.18.4.0/22")
  expect decision(tab) == ["Excluded by clause 6.1"]
}

test "a draft's answer says that it may change" {
  tab = open_tab("/")
  tab.click(role(:button, "198.18.2.0/23"))
  expect not tab.has_text(css(".decision"), "still a draft")
  tab.type("Range 1", "198.18.2.0/22")
  expect tab.has_text(css(".decision"), "still a draft")
}

test "a day that doesn't exist gets no verdict" {
  tab = open_tab("/")
  tab.type("Try an announcement", "198.18.9.0/24")
  _ = tab.bounding_box("On day")  // Only Chromium takes a date key by key.
  tab.focus("On day")
  for key in "02302035".chars { tab.press("{key}") }
  expect tab.texts(css(".answer")) == ["Give a whole date."]
}

test "at each key, a route is only permitted if the day's field is empty or in the term" {
  tab = open_tab("/")
  tab.type("First day", "2030-01-01")
  tab.type("Last day", "2030-12-31")
  tab.type("Try an announcement", "198.18.9.0/24")
  _ = tab.bounding_box("On day")
  tab.focus("On day")
  (unclear, excluded, permitted) = ("Give a whole date.", "Excluded by clause 3", "Permitted by")
  for (keys, expected) in [
    ("2 2 8", unclear),
    ("2 0 3", excluded),
    ("0", permitted),
    ("shift+tab", permitted),
    ("up", unclear),  // 2030 has no 29 February.
    ("down", permitted),
    ("backspace tab backspace shift+tab shift+tab", unclear),
    ("backspace", permitted),
  ] {
    for key in keys.words() {
      tab.press(key)
      expect tab.texts(css(".answer"))[0].starts_with(expected)
    }
  }
}

const was_permitted = "The earlier letter permitted this."
const was_excluded = "The earlier letter excluded this."

test "a trial says where the earlier letter would answer the other way" {
  tab = open_replacement()
  tab.type("Range 1", "198.18.5.0/24")
  expect tried(tab, "198.18.0.0/21") == ["Excluded by clause 6.1", was_permitted]
  expect tried(tab, "198.18.8.0/21") == ["Permitted by clause 7.4", was_excluded]
  expect tried(tab, "198.18.0.0/22") == ["Permitted by clause 7.1"]
  expect tried(tab, "198.18.0.0/20") == ["Excluded by clause 6.1"]
}

test "the earlier letter goes by its own limits, origin and term" {
  tab = open_replacement()
  tab.type("Smallest in IPv4", "22")
  expect tried(tab, "198.18.1.0/24") == ["Excluded by clause 8", was_permitted]
  tab.type("Try an announcement", "198.18.0.0/22")
  tab.type("Routes originate from", "carrier")
  expect tried(tab, "AS64500", field: "From origin") == ["Excluded by clause 4", was_permitted]
  expect tried(tab, "AS64510", field: "From origin") == ["Permitted by clause 7.1", was_excluded]
  tab.type("From origin", "")
  tab.type("Last day", "2028-05-31")
  expect tried(tab, "2027-02-28", field: "On day") == ["Excluded by clause 3", was_permitted]
  expect tried(tab, "2027-05-31", field: "On day") == ["Permitted by clause 7.1"]
  expect tried(tab, "2027-06-01", field: "On day") == ["Permitted by clause 7.1", was_excluded]
}
