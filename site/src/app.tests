import test_tabs { css, open_tab }

with test_tabs

test "handwriting is drawn a word at a time, and can be read as text" {
  tab = open_tab("/")
  expect tab.texts(css("h1")) == ["Narwhals in Single File"]
  expect tab.count(css("h1 svg")) == 4
}
