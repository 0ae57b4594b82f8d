// Writes up the shortlist for a supervisor. A memo always has the cases against her too.
import ./advice
import ./law/answers { answer }
import ./law/findings { Finding, Question, Ruling }
import ./law/search { Results }
import ./law/shortlist { Shortlist }
import ./law/topics { Fact }
import ./reports/reports { library }
import ./wording { long_date, not_needed, other_way, steps, verdict }

pub fn write(question: Question, results: Results, list: Shortlist, facts: [Fact]) -> Text {
  heading = "MEMO: {question.issue.phrase}\nBefore the {question.court.title}, "
    + "on the law of {long_date(question.date)}"
  var paragraphs = [heading] + needs(results, list, facts) + ["SHORTLIST"]
  for place, id in list.ids { paragraphs.push("{place + 1}. {pick(results, id)}") }

  (paragraphs + ["AGAINST THE TENANT"] + against(results)).join("\n\n")
}

fn needs(results: Results, list: Shortlist, facts: [Fact]) -> List<Text> {
  if results.needs.is_empty() { return [] }

  var paragraphs: List<Text> = ["WHAT SHE NEEDS"]
  for point in results.needs {
    given = verdict(answer(results.found, point))
    paragraphs.push("{point.question} {given}.\n{advice.cover_line(results, list, point)}")
  }

  if not facts.is_empty() {
    paragraphs.push("Her facts: {facts.map(fact => fact.title).join(", ")}")
  }

  paragraphs
}

fn pick(results: Results, id: Str) -> Text {
  worth = "{advice.worth_line(results, id)}."
  finding = results.finding(id) else return "{advice.name_of(id)}\n{worth}"
  quotes = finding.rulings_for(:tenant).map(quote)
  lines = [finding.case.title(), worth] + quotes + advice.cautions(results, finding)
  (lines + finding.rulings.flat_map(ruling => falls(ruling))).join("\n")
}

fn against(results: Results) -> List<Text> {
  strongest = results.strongest_against else return ["No case that stands goes against her."]
  others = results.binding_against.filter(finding => finding != strongest)
  ["{other_way(results.binding_against.size)}.", "Strongest: {opponent(results, strongest)}"]
    + others.map(finding => "Also: {opponent(results, finding)}")
}

fn opponent(results: Results, finding: Finding) -> Text {
  var lines: List<Text> = ["{finding.case.title()}, {finding.standing.title.lower_ascii()}"]
  if results.is_beside_the_point(finding, :landlord) { lines.push("{not_needed}.") }
  quoted = finding.rulings_for(:landlord)
  (lines + quoted.map(quote) + quoted.flat_map(advice.doubts)).join("\n")
}

fn quote(ruling: Ruling) -> Text { "“{ruling.rule}”" }

fn falls(ruling: Ruling) -> List<Text> {
  ruling.chains.map(
    chain => steps(chain)
      .map(step => "{step.before} {library.case(step.case).name} {step.after}")
      .join(" ")
  )
}
