import test_tabs { css, open_tab, role }

with test_tabs

test "a finished letter can be copied as a filter" {
  tab = open_tab("/")
  tab.click("Copy as…")
  tab.click(role(:tab, "Cisco IOS"))
  tab.click(css("[role=tabpanel] button"))
  expect (tab.copied() else "").lines()[1]
    == "ip prefix-list LOA-c8dfef14 permit 198.18.0.0/22 le 24"
  tab.click("Close")
  expect not tab.is_visible(role(:dialog))
}

test "a draft's text is stamped, and it has no filter" {
  tab = open_tab("/")
  tab.type("Range 1", "198.18.5.0/23")
  tab.click("Copy as…")
  expect tab.has_text(role(:tabpanel), "DRAFT: GRANTS NO AUTHORITY")
  expect tab.has_text(role(:tabpanel), "“198.18.5.0/23” can't be used as written")
  tab.click(role(:tab, "Junos"))
  expect tab.texts(role(:tabpanel)) == ["A draft has no router filter. Fix the letter first."]
}
