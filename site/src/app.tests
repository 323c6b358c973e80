import test_tabs { css, open_tab }

with test_tabs

test "the page opens on a storm" {
  tab = open_tab("/")
  expect tab.texts(css(".center .letter")) == ["L", "H", "H", "L"]
  expect tab.texts(css(".center .reading")) == ["977", "1031", "1023", "999"]
  expect tab.count(css(".front")) == 3
}
