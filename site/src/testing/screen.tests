// Compares the figures and lists that she relies on with what the plain model says they should be.
import test_tabs { BrowserTab, css }
import ../law/cases { Holding }
import ../law/findings { Question, Standing }
import ../law/topics { Issue }
import ./plain { Judged, binding_opponents, needs_on_issue, opponents }
import ./plain_words { answer, aside, cautions, cover_line, other_way, shortfall, worth_line }

// The texts that have to show for a selector, in order.
pub data Part { selector: Text, texts: List<Text> }

// Returns a line for each part that's wrong, missing or hidden.
pub fn mistakes(tab: BrowserTab, parts: [Part]) -> List<Text> {
  var found = List<Text>()
  for part in parts {
    shown = tab.texts(css(part.selector))
    if shown != part.texts {
      found.push("{part.selector} has [{shown.join(" | ")}] for [{part.texts.join(" | ")}]")
    }
  }

  found
}

// The count beside the filters, and the panel beside the shortlist.
pub fn against_her(judged: [Judged]) -> List<Part> {
  binding = binding_opponents(judged)
  hidden = binding.count(it => not it.is_shown)
  note = if hidden == 0 { "" } else { " ({hidden} hidden by your filters)" }
  strongest = first_opponent(judged)
  [
    part(".other-way", ["{other_way(judged)}{note}"]),
    part(".against footer b", [other_way(judged)]),
    part(".against li", binding.map(it => it.case.name)),
    part(".shortlist + .against h3", strongest.map(it => it.case.name)),
    part(".against .aside", strongest.flat_map(aside)),
    part(".against .rule", strongest.flat_map(it => rules(it.won_by(:landlord)))),
    part(
      ".against:has(.is-binding) h3",
      strongest.filter(it => it.standing == :binding).map(it => it.case.name),
    ),
  ]
}

// This only shows on a narrow screen.
pub fn dock(judged: [Judged]) -> List<Part> {
  named =
    first_opponent(judged).flat_map(it => ["Strongest against: {it.case.party()}"] + aside(it))
  [part(".dock .versus", [(named + [other_way(judged)]).join(" ")])]
}

pub fn piles(judged: [Judged]) -> List<Part> {
  var parts = List<Part>()
  for standing in Standing.all {
    all = judged.filter(it => it.standing == standing)
    shown = all.filter(it => it.is_shown)
    tally = if shown.size == all.size { "{all.size}" } else { "{shown.size} of {all.size}" }
    pile = ".pile-{standing.name}"
    parts.push(part("{pile} .tally", [tally]))
    parts.push(part("{pile} h3", shown.map(it => it.case.name)))
    parts.push(part("{pile} .rule s", shown.flat_map(it => rules(it.fallen))))
    parts.push(part("{pile} .rule:not(:has(s))", shown.flat_map(it => rules(it.left))))
    parts.push(part("{pile} .ruling:has(.chain) .rule", shown.flat_map(it => rules(it.fallen))))
    parts.push(part("{pile} .ruling:has(.flag) .rule", shown.flat_map(it => rules(it.toppled))))
  }

  parts
}

pub fn answers(judged: [Judged], question: Question) -> List<Part> {
  [part(".answers .answer", question.issue.points().map(point => answer(judged, point)))]
}

// `ids` are the cases on her list, which may not have been decided yet.
pub fn shortlist(judged: [Judged], ids: [Text], issue: Issue) -> List<Part> {
  listed = ids.filter_map(id => judged.first_where(it => it.case.id == id))
  supporting = listed.filter(it => not it.supporting_points(judged).is_empty())
  progress = "{supporting.size} of 3 in support"
  [
    part(".progress", [progress]),
    part(".dock .for", ["Shortlist {progress}"]),
    part(".worth", ids.map(id => worth_line(judged, id, issue))),
    part(".caution", listed.flat_map(it => cautions(judged, it))),
    part(".shortfall", shortfall(judged, ids)),
    part(
      ".gives-binding h3",
      supporting.filter(it => it.standing == :binding).map(it => it.case.name),
    ),
    part(
      ".gives-persuasive h3",
      supporting.filter(it => it.standing != :binding).map(it => it.case.name),
    ),
  ]
}

// The shortlist's lines on the points that she needs.
pub fn needs(judged: [Judged], ids: [Text], question: Question) -> List<Part> {
  [part(".needs li", needs_on_issue(question).map(point => cover_line(judged, ids, point)))]
}

// Has the strongest case against her, or nothing.
fn first_opponent(judged: [Judged]) -> List<Judged> {
  all = opponents(judged)
  all[..min(all.size, 1)]
}

fn rules(holdings: [Holding]) -> List<Text> { holdings.map(holding => holding.rule) }

fn part(selector: Str, texts: List<Text>) -> Part { Part { selector, texts } }
