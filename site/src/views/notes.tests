// An address in a line's note, which makes a draft or gets a caution.
import test_tabs { css }
import ../rules/form { Form, Line }
import ../rules/helpers as rule_helpers { form_of, form_with_one_range }
import ./helpers {
  badges, is_stamped, note_advice, open_saved, open_with, outside_advice, printed_prefixes,
  shown_lines, tried,
}

with test_tabs

test "a typed note makes a draft only if it begins with an address" {
  tab = open_with("198.18.0.0/20", "198.18.5.0/24")
  for note in [
    "198.18.9.1/24",
    "198.18.9.0-198.18.9.255",
    "203.0.113.1, their gateway",
    "  2001:db8:9::/48 Clinic",
  ] {
    tab.type("Note on range 1", note)
    expect badges(tab) == ["Draft: 1 thing to fix"] and tab.value("Note on range 1") == note
  }

  for note in ["24/7 clinic", "2.5G uplink", "10:30 cutover"] {
    tab.type("Note on range 1", note)
    expect badges(tab) == ["Ready to sign"]
  }

  tab.type("Note on range 1", "Clinic, gateway 198.18.0.1")
  expect badges(tab) == ["Ready to sign", "1 caution"]
  expect tab.texts(css(".caution"))
    == ["The note on range 1 names 198.18.0.1/32, but a note withholds nothing."]
}

test "a second range in a pasted row stays a note, and makes a draft until it has its own line" {
  tab = open_saved(form_of(["198.18.0.0/20"], [""]))
  tab.paste("Range 1", "198.18.5.0/24\t198.18.9.0/24")
  expect badges(tab) == ["Draft: 1 thing to fix"] and is_stamped(tab)
  expect tab.texts(css(".line-withheld .complaint")) == [note_advice]
  expect shown_lines(tab, :withheld) == [Line { text: "198.18.5.0/24", note: "198.18.9.0/24" }]
  expect tried(tab, "198.18.5.0/24") == ["Excluded by clause 6.1"]

  tab.type("Note on range 1", "")
  tab.click("Add a range")
  tab.type("Range 2", "198.18.9.0/24")
  expect badges(tab) == ["Ready to sign"]
  expect printed_prefixes(tab) == [
    "198.18.0.0/22", "198.18.4.0/24", "198.18.6.0/23", "198.18.8.0/24", "198.18.10.0/23",
    "198.18.12.0/22",
  ]
}

test "a second block in a pasted row stays a note, and makes a draft" {
  tab = open_saved(form_of([""], []))
  tab.paste("Block 1", "198.18.0.0/20\t2001:db8::/32")
  expect badges(tab) == ["Draft: 1 thing to fix"] and is_stamped(tab)
  expect tab.texts(css(".line-held .complaint")) == [note_advice]
  expect printed_prefixes(tab) == ["198.18.0.0/20"]
}

test "a saved line's range and note are each a thing to fix, and the toolbar leads to each" {
  line = Line { text: "198.81.5.0/24", note: " 198.18.9.0/24" }
  tab = open_saved(Form { ..form_of(["198.18.0.0/20"], []), withheld: [line] })
  expect shown_lines(tab, :withheld) == [line]
  expect tab.texts(css(".line-withheld .complaint")) == [outside_advice, note_advice]
  tab.click("Draft: 2 things to fix")
  expect tab.is_focused("Range 1")
  tab.type("Range 1", "198.18.5.0/24")
  tab.click("Draft: 1 thing to fix")
  expect tab.is_focused("Note on range 1")
  expect ["Range 1", "Note on range 1"].map(it => tab.attribute(it, "aria-invalid") == "true")
    == [false, true]
}

test "an exception in a block's note gets a caution" {
  tab = open_saved(form_of(["198.18.0.0/20"], []))
  tab.type("Note on block 1", each("except 198.18.9.0/24", "except:198.18.9.0/24"))
  expect badges(tab) == ["Ready to sign", "1 caution"]
  expect tab.texts(css(".editor section:has(.line-held) .caution"))
    == ["The note on block 1 names 198.18.9.0/24, but a note withholds nothing."]
}

test "a note's draft and its caution each have their own idea of where an address ends" {
  caution = "The note on block 1 names 2001:db8::1/128, but a note withholds nothing."
  tab = open_saved(form_with_one_range())
  tab.click("Add a block")
  tab.type("Block 2", "2001:db8::/32")
  for note in ["198.18.9.0é", "198.18.9.0以外"] {
    tab.type("Note on block 1", note)
    expect badges(tab) == ["Draft: 1 thing to fix"]
    expect tab.texts(css(".complaint")) == [note_advice]
  }

  tab.type("Note on block 1", "see 198.18.9.0é")
  expect badges(tab) == ["Ready to sign"]
  for note in ["2001:db8::1.5", "2001:db8::1:12345"] {
    tab.type("Note on block 1", note)
    expect badges(tab) == ["Ready to sign", "1 caution"] and tab.texts(css(".caution")) == [caution]
  }
}
