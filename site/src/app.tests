import test_tabs { css, open_tab }

test "the first panel shows nine leaves, with its two givens in gold" with test_tabs {
  tab = open_tab("/")
  expect tab.texts(css(".leaf")) == ["", "", "7", "8", "", "", "", "", ""]
  expect tab.count(css(".gold")) == 2
}
