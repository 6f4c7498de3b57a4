import test_tabs { BrowserTab, css, open_tab, role, wait }
import ../rules/form { Form }
import ../rules/helpers as rule_helpers { form_in_force, form_of, form_with_one_range }
import ./helpers {
  add_sample, badges, delete_letter, differences, listed, must_stop, open_letter, open_replacement,
  open_saved, paper, printed_prefixes,
}

with test_tabs

test "Letters lists them in the order that they were added, and marks the drafts" {
  tab = open_tab("/")
  expect listed(tab) == ["Longwater Transit AVF-LOA-017 · 1 March 2027"]
  for sample in [Sample.messy, Sample.blank, Sample.island] { add_sample(tab, sample) }
  tab.type("Date of letter", "2026-06-01")
  tab.reload()
  expect listed(tab) == [
    "Longwater Transit AVF-LOA-017 · 1 March 2027",
    "Longwater Transit AVF-LOA-018 · 1 March 2027 Draft",
    "No carrier No reference · 1 March 2027 Draft",
    "Fathom Subsea Circuit FS-2291 · 1 June 2026",
  ]
}

test "each sample opens as soon as she starts from it" {
  tab = open_tab("/")
  for (sample, block) in [
    (Sample.island, "198.19.64.0/22"),
    (Sample.messy, "198.18.0.0/20"),
    (Sample.blank, ""),
    (Sample.valley, "198.18.0.0/20"),
  ] {
    add_sample(tab, sample)
    expect tab.value("Block 1") == block
  }
}

test "a reload keeps the same letter open, and a new tab opens the first" {
  tab = open_tab("/")
  for sample in [Sample.island, Sample.blank] { add_sample(tab, sample) }
  open_letter(tab, 2)
  tab.reload()
  expect tab.value("Carrier") == "Fathom Subsea"
  tab.click("Letters")
  expect tab.texts(css("[aria-checked=true] b")) == ["Fathom Subsea"]
  expect open_tab("/").value("Carrier") == "Longwater Transit"
}

test "a copy for another carrier needs just that carrier's name and AS number" {
  tab = open_saved(form_in_force())
  expect listed(tab) == ["Longwater Transit R1 · 1 June 2026"]
  tab.click("For another carrier")
  expect listed(tab)[1] == "No carrier No reference · 1 June 2026 Draft"
  expect tab.is_visible("Draft: 2 things to fix") and tab.value("Carrier's address") == ""
  expect printed_prefixes(tab) == ["198.18.0.0/21", "198.18.8.0/22", "198.18.14.0/23"]
  expect tab.texts(css(".clause-signature h3")) == ["9 Signature"]
  tab.type("Carrier", "Haul")
  tab.type("Carrier's AS", "64511")
  expect tab.is_visible("Ready to sign")
}

test "two letters are edited in turn, each in its own tab, and Undo takes back just one edit" {
  first = open_saved(form_in_force())
  second = open_tab("/")
  second.click("For another carrier")
  for (label, text) in [("Holder", "Tarn"), ("Signed by", "Ada")] {
    first.type(label, "{text} 1")
    second.type(label, "{text} 2")
  }

  first.click("Undo")
  for tab in [first, second] { tab.reload() }
  labels = ["Reference", "Holder", "Signed by"]
  expect labels.map(label => first.value(label)) == ["R1", "Tarn 1", "Imogen Okafor"]
  expect labels.map(label => second.value(label)) == ["", "Tarn 2", "Ada 2"]
}

test "deleting asks first, and a deleted letter stays deleted" {
  tab = open_saved(form_in_force())
  add_sample(tab, :island)
  both = listed(tab)
  number = each(1, 2)
  open_letter(tab, number)
  for target in ["Delete", "Keep it"] { tab.click(target) }
  expect listed(tab) == both
  delete_letter(tab)
  expect listed(tab) == [both[2 - number]]
  tab.reload()
  expect listed(tab) == [both[2 - number]]
}

test "the question before deleting names the letter, and says what deleting doesn't do" {
  tab = open_saved(form_with_one_range())
  tab.click("Delete")
  expect tab.texts(css("dialog :is(h2, p)")) == [
    "Delete this letter?",
    "Carrier Net · LOA 17 · 8 January 2027. Undo can't bring it back, and deleting it doesn't revoke it.",
  ]
}

test "deleting the last letter leaves a blank one" {
  tab = open_tab("/")
  tab.set_storage_full(each(false, true))
  for _ in 0..2 {
    tab.type("Carrier", "Haul")
    delete_letter(tab)
    expect listed(tab) == ["No carrier No reference · 1 March 2027 Draft"]
    expect tab.value("Block 1") == "" and tab.is_disabled("Undo")
  }
}

test "agreeing to delete a letter that another tab has just deleted takes no other" {
  (first, second) = (open_saved(form_in_force()), open_tab("/"))
  add_sample(first, :island)
  number = each(1, 2)
  kept = listed(first)[2 - number]
  for tab in [first, second] { open_letter(tab, number) }
  first.click("Delete")
  delete_letter(second)
  first.click("Delete it")
  expect listed(first) == [kept] and listed(second) == [kept]
}

test "a replacement is a draft until it has a new reference, and while it's to another carrier" {
  tab = open_saved(form_in_force())
  tab.click("Replace this letter")
  expect listed(tab)
    == ["Longwater Transit R1 · 1 June 2026", "Longwater Transit No reference · 1 March 2027 Draft"]
  expect tab.has_text(css("#clause-3"), "from 1 March 2027 through 31 May 2027")
  expect tab.is_disabled("Replace this letter")
  for target in ["Copy as…", role(:tab, "Junos")] { tab.click(target) }
  expect tab.texts(role(:tabpanel)) == ["A draft has no router filter. Fix the letter first."]
  for target in ["Close", "Draft: 1 thing to fix"] { tab.click(target) }
  expect tab.is_focused("Reference")
  tab.type("Reference", " r1 ")
  expect badges(tab) == ["Draft: 1 thing to fix"]
  tab.type("Reference", "R2")
  expect badges(tab) == ["Ready to sign"] and tab.is_enabled("Replace this letter")
  expect tab.texts(css("#clause-9 h3, #clause-9 .wording, #clause-10 h3")) == [
    "9 Letter replaced",
    "From its first day, this letter replaces and revokes the letter dated 1 June 2026 (reference R1).",
    "10 Signature",
  ]
  expect tab.is_visible("Show clause 9") and tab.is_visible("Show clause 10")

  tab.type("Carrier's AS", "64510")
  expect tab.is_visible("Ready to sign")
  for text in ["AS64511", "x"] {
    tab.type("Carrier's AS", text)
    tab.click("Draft: 1 thing to fix")
    expect tab.is_focused("Carrier's AS")
  }
}

test "a replacement's copy for another carrier replaces nothing" {
  tab = open_replacement()
  tab.click("For another carrier")
  expect tab.texts(css("#clause-9 h3")) == ["9 Signature"] and tab.count(css("#clause-10")) == 0
  expect tab.is_visible("Draft: 2 things to fix") and not tab.is_visible("Show clause 10")
}

fn saved_file(tab: BrowserTab) -> List<u8> {
  tab.click("Save as a file")
  tab.downloads().last()?.body else panic("a file was downloaded")
}

fn choose_file(tab: BrowserTab, contents: [u8]) {
  tab.add_file("letter.json", "application/json", contents)
  tab.type(css("input[type=file]"), "letter.json")
}

test "a replacement remembers the earlier letter as it stood, in its file too" {
  tab = open_replacement()
  tab.type("Range 1", "198.18.5.0/24")
  printed = paper(tab)
  open_letter(tab, 1)
  tab.click("Remove range 1")
  delete_letter(tab)
  tab.reload()
  expect listed(tab) == ["Longwater Transit R2 · 1 March 2027"] and paper(tab) == printed

  other = open_tab("/", browser: "other")
  choose_file(other, saved_file(tab))
  expect tab.downloads()[0].name == "Letter Longwater Transit R2.json" and paper(other) == printed
  other.click("Replace this letter")
  other.type("Reference", "R3")
  expect other.has_text(css("#clause-9"), "the letter dated 1 March 2027 (reference R2).")
  expect differences(other) == ["None", "None", "None"]
}

test "a replacement goes by a block's addresses, and its file keeps how they were typed" {
  tab = open_saved(Form { ..form_in_force(), withheld: [] })
  tab.click("Replace this letter")
  tab.type("Reference", "R2")
  tab.type("Block 1", "198.18.0.0 - 198.18.15.255")
  expect differences(tab) == ["None", "None", "None"]
  tab.type("Block 1", "198.18.0.0 - 198.18.7.255")
  expect differences(tab) == ["198.18.8.0/21", "None", "{must_stop} 198.18.0.0/20"]

  other = open_tab("/", browser: "other")
  choose_file(other, saved_file(tab))
  expect paper(other) == paper(tab) and other.value("Block 1") == "198.18.0.0 - 198.18.7.255"

  // The earlier letter in a file may be typed that way too.
  other.click("Replace this letter")
  choose_file(tab, saved_file(other))
  expect listed(tab).size == 3 and differences(tab) == ["None", "None", "None"]
}

test "a file adds a letter just as it was typed, and one that isn't whole changes nothing" {
  tab = open_saved(form_of(["198.18.1.0/20"], []))
  file = saved_file(tab)
  choose_file(tab, file)
  both = listed(tab)
  expect both == List.filled(2, "Longwater Transit AVF-LOA-017 · 8 January 2027 Draft")
  expect tab.value("Block 1") == "198.18.1.0/20" and tab.count(css(".toast")) == 0
  damaged: List<List<u8>> = [file[..file.size / 2], [], "\{}".bytes, [0xff, 0xfe]]
  for contents in damaged {
    choose_file(tab, contents)
    expect tab.has_text(css(".toast"), "“letter.json” can't be read as a whole letter")
    expect listed(tab) == both
    wait(1m)
    expect tab.count(css(".toast")) == 0
  }
}

test "a letter with no carrier and no reference is saved as Letter.json" {
  tab = open_saved(form_with_one_range())
  for target in ["Delete", "Keep it", "For another carrier", "Save as a file"] { tab.click(target) }
  expect tab.downloads().map(file => file.name) == ["Letter.json"]
}
