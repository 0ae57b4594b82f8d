import test_tabs { css, open_tab, wait }
import ../copier { Copier, RefusingCopier }
import ../testing/page { is_on_screen }

with test_tabs

const is_copied = "The memo is copied."
const is_refused = "This browser wouldn’t copy it. Try Download."

// This is how `texts` gives what's on the screen.
fn on_one_line(text: Str) -> Text { text.words().list().join(" ") }

test "she copies the memo, and it stays open" {
  tab = open_tab("/")
  for label in ["Suggest cases", "Write memo"] { tab.click(label) }
  expect tab.is_focused("Copy")
  tab.click("Copy")
  expect tab.is_visible(is_copied) and not tab.is_visible(is_refused)
  expect tab.texts(css(".memo pre")) == [on_one_line(tab.copied() else panic("it was copied"))]
}

test "a browser that won't copy leaves the memo to download" with Copier = RefusingCopier {} {
  tab = open_tab("/")
  for label in ["Suggest cases", "Write memo", "Copy"] { tab.click(label) }
  expect tab.is_visible(is_refused) and not tab.is_visible(is_copied) and tab.copied() is none

  tab.click("Download")
  expect tab.downloads().map(file => file.name) == ["memo.txt"]
  expect tab.texts(css(".memo pre")) == [on_one_line(tab.downloads()[0].text())]
}

test "a long memo's buttons are in view on the screen, and paper has only its text" {
  (width, height) = each((360, 640), (1280, 720))
  tab = open_tab("/?needs=withholding.notice.damp.spending")
  tab.resize(width, height)
  tab.click("Suggest cases")
  tab.click("Write memo")
  wait(1s)
  expect is_on_screen(tab, ".memo footer", width, height) and tab.is_visible("Copy")

  tab.set_printing(true)
  expect tab.is_visible(css(".memo pre")) and tab.texts(css("button, h1")) == []
}
