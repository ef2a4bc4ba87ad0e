import test_tabs { css, open_tab }

with test_tabs

test "each letter of the announcement has a rack" {
  tab = open_tab("/")
  expect tab.count(css("[data-letter]")) == 9 and tab.count(css("[data-letter=E]")) == 3
}
