import test_tabs { css, open_tab }

test "the page opens on the score of a pairing, with its repairs marked" with test_tabs {
  tab = open_tab("/")
  expect tab.count(css(".score .side-first .mark")) == 1
  expect tab.count(css(".score .side-second .mark")) == 1
}
