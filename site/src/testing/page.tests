// The steps that several page tests take, and the ways that they read the page back.
import json
import test_tabs { BoundingBox, BrowserTab, css }
import ../law/topics { Issue, Point }

pub fn open_case(tab: BrowserTab, id: Str) { tab.click(css("[data-case={id}] h3 button")) }

pub fn add_by_hand(tab: BrowserTab, names: [Str]) {
  for name in names { tab.click("Shortlist {name}") }
}

// Presses "She needs this" under each of the points.
pub fn toggle_needs(tab: BrowserTab, points: [Point]) {
  for point in points { tab.click("She needs this: {point.name}") }
}

// Saves one issue's shortlist, as another tab would.
pub fn save_shortlist(tab: BrowserTab, issue: Issue, ids: [Text], is_heard: Bool = true) {
  text = `{"by_issue": [[` + json.encode(issue.name) + `, {"ids": ` + json.encode(ids) + "\}]]\}"
  tab.store(:local, "shortlists", text, is_heard: is_heard)
}

// Returns the first party's name in each case that `selector` matches, such as "Harlow Pike".
pub fn parties(tab: BrowserTab, selector: Str) -> Text {
  tab.texts(css(selector)).map(name => Text(name.cut(' ').0)).join(" ")
}

pub fn pile(tab: BrowserTab, standing: Str) -> Text { parties(tab, ".pile-{standing} h3") }

pub fn listed(tab: BrowserTab) -> Text { parties(tab, ".pick h3") }

// Every line of the listed cases, in order.
pub fn picks(tab: BrowserTab) -> List<Text> { tab.texts(css(".pick h3, .pick p")) }

pub fn progress(tab: BrowserTab) -> Text { tab.texts(css(".progress")).join("") }

pub fn cover_lines(tab: BrowserTab) -> List<Text> { tab.texts(css(".needs li")) }

// The strongest case against her, any note on it, the count and the cases that are counted.
pub fn case_against(tab: BrowserTab) -> List<Text> {
  [parties(tab, ".against h3")]
    + tab.texts(css(".against .aside, .against footer b"))
    + [parties(tab, ".against li")]
}

pub fn memo(tab: BrowserTab) -> Text {
  tab.click("Write memo")
  tab.click("Copy")
  tab.click("Close")
  tab.copied() else panic("it was copied")
}

// The points whose "She needs this" is pressed.
pub fn needs_of(tab: BrowserTab) -> List<Point> {
  questions = tab.texts(css(".answers div:has([aria-pressed=true]) dt"))
  Point.all.filter(point => questions.has(point.question))
}

pub fn ticked(tab: BrowserTab) -> List<Text> { tab.texts(css(".fact[aria-pressed=true]")) }

pub fn is_on_screen(tab: BrowserTab, selector: Str, width: Int, height: Int) -> Bool {
  fits_window(tab.bounding_box(css(selector)), width, height)
}

pub fn fits_window(box: BoundingBox, width: Int, height: Int) -> Bool {
  0.0 <= box.x
    and box.x + box.width <= F64(width)
    and 0.0 <= box.y
    and box.y + box.height <= F64(height)
}
