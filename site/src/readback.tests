// Reads the page as the page tests need to.
import test_tabs { BrowserTab, css }

// Returns the first party's name in each case that `selector` matches, such as "Harlow Pike".
pub fn parties(tab: BrowserTab, selector: Str) -> Text {
  tab.texts(css(selector)).map(name => Text(name.cut(' ').0)).join(" ")
}

pub fn pile(tab: BrowserTab, standing: Str) -> Text { parties(tab, ".pile-{standing} h3") }
