import test_tabs { css, open_tab }

with test_tabs

test "a first visit shows the example's totals" {
  tab = open_tab("/")
  expect tab.texts(css(".total")) == ["$32,239.00", "$37,339.12"]
  expect tab.is_visible("Could go $1,339.12 over the $36,000 budget.")
}
