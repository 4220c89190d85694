import test_tabs { css, open_tab }

test "each item is drawn from four directions" with test_tabs {
  expect open_tab("/").count(css(".portrait")) == 4 * catalog.stock().items.size
}
