import test_tabs { css, open_tab }
import ./helpers { listed, open_letter, add_sample }

with test_tabs

test "Letters lists them in the order that they were added, and marks the drafts" {
  tab = open_tab("/")
  expect listed(tab) == ["Longwater Transit AVF-LOA-017 · 1 March 2027"]
  for sample in [Sample.messy, Sample.blank, Sample.island] { add_sample(tab, sample) }
  tab.type("Date of letter", "2026-06-01")
  tab.reload()
  expect listed(tab) == [
    "Longwater Transit AVF-LOA-017 · 1 March 2027",
    "Longwater Transit AVF-LOA-018 · 1 March 2027 Draft",
    "No carrier No reference · 1 March 2027 Draft",
    "Fathom Subsea Circuit FS-2291 · 1 June 2026",
  ]
}

test "a reload keeps the same letter open, and a new tab opens the first" {
  tab = open_tab("/")
  for sample in [Sample.island, Sample.blank] { add_sample(tab, sample) }
  open_letter(tab, 2)
  tab.reload()
  expect tab.value("Carrier") == "Fathom Subsea"
  tab.click("Letters")
  expect tab.texts(css("[aria-checked=true] b")) == ["Fathom Subsea"]
  expect open_tab("/").value("Carrier") == "Longwater Transit"
}
