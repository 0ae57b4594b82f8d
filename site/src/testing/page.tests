// Reads the page as the page tests need to.
import json
import test_tabs { BrowserTab, css }
import ../law/topics { Issue, Point }

// Returns the first party's name in each case that `selector` matches, such as "Harlow Pike".
pub fn parties(tab: BrowserTab, selector: Str) -> Text {
  tab.texts(css(selector)).map(name => Text(name.cut(' ').0)).join(" ")
}

pub fn pile(tab: BrowserTab, standing: Str) -> Text { parties(tab, ".pile-{standing} h3") }

// Every line of the listed cases, in order.
pub fn picks(tab: BrowserTab) -> List<Text> { tab.texts(css(".pick h3, .pick p")) }

pub fn progress(tab: BrowserTab) -> Text { tab.texts(css(".progress")).join("") }

pub fn memo(tab: BrowserTab) -> Text {
  tab.click("Write memo")
  tab.click("Copy")
  tab.click("Close")
  tab.copied() else panic("it was copied")
}

// Presses "She needs this" under each of the points.
pub fn toggle_needs(tab: BrowserTab, points: [Point]) {
  for point in points { tab.click("She needs this: {point.name}") }
}

// The points whose "She needs this" is pressed.
pub fn needs_of(tab: BrowserTab) -> List<Point> {
  questions = tab.texts(css(".answers div:has([aria-pressed=true]) dt"))
  Point.all.filter(point => questions.has(point.question))
}

// The text that the page keeps in storage when one issue has a shortlist.
pub fn saved_shortlist(issue: Issue, ids: List<Text>) -> Text {
  `{"by_issue": [[` + json.encode(issue.name) + `, {"ids": ` + json.encode(ids) + "\}]]\}"
}

pub fn is_on_screen(tab: BrowserTab, selector: Str, width: Int, height: Int) -> Bool {
  box = tab.bounding_box(css(selector))
  0.0 <= box.x
    and box.x + box.width <= F64(width)
    and 0.0 <= box.y
    and box.y + box.height <= F64(height)
}
