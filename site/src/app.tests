import test_tabs { css, open_tab }

with test_tabs

test "the first screen says what the page is for" {
  tab = open_tab("/")
  expect tab.texts(css("h1")) == ["A party we can all afford"]
}
