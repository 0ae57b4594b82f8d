import test_tabs { css, open_tab }

with test_tabs

const is_copied = "The memo is copied."

test "she copies the memo, and it stays open" {
  tab = open_tab("/")
  for label in ["Suggest cases", "Write memo", "Copy"] { tab.click(label) }
  expect tab.is_visible(is_copied) and tab.is_visible("Your memo")
  expect tab.texts(css(".memo pre")) == [(tab.copied() else "").words().list().join(" ")]
}
