// Writes up the shortlist for a supervisor. A memo always has the cases against her too.
import ./advice
import ./law/cases { Side }
import ./law/findings { Finding, Question, Ruling }
import ./law/search { Results }
import ./law/shortlist { Shortlist }
import ./reports/reports { library }
import ./wording { count_against, long_date, steps }

pub fn write(question: Question, results: Results, list: Shortlist) -> Text {
  heading = "MEMO: {question.issue.phrase}\nBefore the {question.court.title}, "
    + "on the law of {long_date(question.date)}"
  var paragraphs: List<Text> = [heading, "SHORTLIST"]
  for place, id in list.ids { paragraphs.push("{place + 1}. {pick(results, id)}") }
  (paragraphs + ["AGAINST THE TENANT"] + against(results)).join("\n\n")
}

fn pick(results: Results, id: Str) -> Text {
  worth = "{advice.worth(results, id)}."
  finding = results.finding(id) else return "{advice.name_of(id)}\n{worth}"
  lines = [title(finding), worth] + rules(finding, :tenant) + advice.cautions(results, finding)
  (lines + finding.rulings.flat_map(ruling => falls(ruling))).join("\n")
}

fn against(results: Results) -> List<Text> {
  strongest = results.strongest_against else return ["No case that stands goes against her."]
  others = results.binding_against.filter(finding => finding != strongest)
  ["{count_against(results.binding_against.size)}.", "Strongest: {opponent(strongest)}"]
    + others.map(finding => "Also: {opponent(finding)}")
}

fn opponent(finding: Finding) -> Text {
  heading = "{title(finding)}, {finding.standing.title.lower_ascii()}"
  ([heading] + rules(finding, :landlord)).join("\n")
}

fn title(finding: Finding) -> Text { "{finding.case.name} {finding.case.reference()}" }

fn rules(finding: Finding, side: Side) -> List<Text> {
  finding.rulings
    .filter(ruling => ruling.stands() and ruling.favors == side)
    .map(ruling => "“{ruling.rule}”")
}

fn falls(ruling: Ruling) -> List<Text> {
  ruling.chains.map(
    chain => steps(chain)
      .map(step => "{step.before} {library.case(step.case).name} {step.after}")
      .join(" ")
  )
}
