import json
import test_tabs { BrowserTab, css, open_blank_tab, open_tab }
import ../rules/form { Form, Line, Section }
import ../rules/helpers as rule_helpers { form_in_force }
import ../rules/samples { Sample }

// Opens the first sample, cut down to one block and one range.
pub fn open_with(block: Str, range: Str) -> BrowserTab {
  tab = open_tab("/")
  for name in ["block 2", "range 3", "range 2"] { tab.click("Remove {name}") }
  tab.type("Block 1", block)
  tab.type("Range 1", range)
  tab
}

// Opens the page with this form already saved, which is much quicker than typing it.
pub fn open_saved(form: Form) -> BrowserTab {
  tab = open_blank_tab()
  tab.store(:local, "letter", json.encode(form))
  tab.visit("/")
  tab
}

pub fn shown_lines(tab: BrowserTab, section: Section) -> List<Line> {
  List.filled_by(tab.count(css(".line-{section.name}")), at => {
    name = "{section.noun} {at + 1}"
    Line { text: tab.value(name), note: tab.value("Note on {name.lower_ascii()}") }
  })
}

pub fn printed_prefixes(tab: BrowserTab) -> List<Text> { tab.texts(css("td.entry-prefix")) }

// What the toolbar says of the letter, and then of any cautions.
pub fn badges(tab: BrowserTab) -> List<Text> { tab.texts(css(".readiness .badge")) }

pub fn is_stamped(tab: BrowserTab) -> Bool { tab.is_visible(css(".stamp")) }

pub fn paper(tab: BrowserTab) -> List<Text> { tab.texts(css(".paper")) }

// The verdict, and then anything that's said of the earlier letter.
pub fn decision(tab: BrowserTab) -> List<Text> { tab.texts(css(".decision :is(strong, b)")) }

// Types in one of the trial's fields, and reads the decision.
pub fn tried(tab: BrowserTab, text: Str, field: Str = "Try an announcement") -> List<Text> {
  tab.type(field, text)
  decision(tab)
}

pub fn add_sample(tab: BrowserTab, sample: Sample) {
  for target in ["Start from", sample.title] { tab.click(target) }
}

// What "Letters" says of each letter.
pub fn listed(tab: BrowserTab) -> List<Text> {
  tab.click("Letters")
  rows = tab.texts(css("[role=menuitemradio]"))
  tab.press("escape")
  rows
}

// The first letter in the list is number 1.
pub fn open_letter(tab: BrowserTab, number: Int) {
  tab.click("Letters")
  tab.click(css("[role=menuitemradio]:nth-of-type({number})"))
}

pub fn delete_letter(tab: BrowserTab) {
  for target in ["Delete", "Delete it"] { tab.click(target) }
}

// Opens a replacement of `form_in_force`, in which she has only typed a new reference.
pub fn open_replacement() -> BrowserTab {
  tab = open_saved(form_in_force())
  tab.click("Replace this letter")
  tab.type("Reference", "R2")
  tab
}

// Clause 9's three lists, and then its sentences.
pub fn differences(tab: BrowserTab) -> List<Text> {
  tab.texts(css("#clause-9 :is(dd, .changed-term)"))
}

// A sheet's width is that inside its margins. The three windows before the phones are the narrowest
// that have each of the page's layouts.
pub table Medium            | width: Int | is_paper: Bool | is_wide: Bool {
  a4                        | 687        | true           | true
  us_letter                 | 710        | true           | true
  desktop                   | 1440       | false          | true
  laptop                    | 1200       | false          | true
  all_columns_beside_editor | 1088       | false          | false
  beside_editor             | 960        | false          | false
  all_columns               | 641        | false          | false
  phone                     | 390        | false          | false
  small_phone               | 320        | false          | false
}

pub fn show_on(tab: BrowserTab, medium: Medium) {
  tab.resize(medium.width, 800)
  tab.set_printing(medium.is_paper)
}

// These are written out again here, so that a slip in the page's own words fails a test.
pub const must_stop = "The Carrier must stop announcing each aggregate listed here."

pub const outside_advice =
  "This range is outside your blocks, so it withholds nothing. Correct it or remove it."

pub const note_advice =
  "A note can't begin with an address. Give the address its own line, or reword the note."
