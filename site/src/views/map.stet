// The courts and their decisions, with the citations that run between them.
import time { Date }
import ../chart { Thread, across, down }
import ../law/cases { Case }
import ../law/courts { Court, binds }
import ../law/findings { Finding }
import ../law/search { Results }
import ../law/topics { Issue }
import ../reports/reports { library }
import ./reading
import ./symbol { Symbol }

// `children` go under the lanes, and can line up with them by --gutter and --margin.
pub view CaseMap(issue: Issue, edit court: Court, date: Date, results: Results, children: view()) {
  var pointed_at: Text? = none
  live threads = chart.threads(results.found, date)

  <section class="map panel" aria-label="Map of citations">
    <Legend/>
    <div class="chart">
      <Lanes court={edit @court}/>
      <div class="plot">
        <Future issue={issue} date={date}/>
        <Threads issue={issue} threads={@threads} pointed_at={@pointed_at}/>
        for finding in results.found key finding.case.id {
          <Node
            case={finding.case}
            issue={issue}
            label={describe(finding)}
            is_faded={not results.shown.has(finding)}
            on.point={@pointed_at = value}
          >
            for ruling in finding.rulings {
              <Symbol
                side={ruling.favors}
                standing={if ruling.stands() { finding.standing } else { :undermined }}
              />
            }
          </Node>
        }
        for id in chart.guests(results.found, @threads) {
          <Node
            case={library.case(id)}
            issue={issue}
            label="from another issue"
            on.point={@pointed_at = value}
          >
            <span class="guest"></span>
          </Node>
        }
      </div>
    </div>
    children()
  </section>
}

fn depth(case: Case) -> F64 { 100.0 * down(case) / F64(Court.all.size) }

fn describe(finding: Finding) -> Text {
  fallen = finding.rulings.count(ruling => not ruling.stands())
  standing = finding.standing.title.lower_ascii()
  if 0 < fallen < finding.rulings.size { "{standing} in part" } else { standing }
}

view Lanes(edit court: Court) {
  <div class="lanes" role="group" aria-label="Courts">
    for lane in Court.all {
      <div class="lane level-{lane.level.name}" class.binds={binds(lane, @court)}>
        <button
          class="plain"
          aria-label="Argue in the {lane.title}"
          aria-pressed={lane == @court}
          on.click={@court = lane}
        >
          <span class="long">{lane.short_title}</span>
          <span class="code">{lane.code}</span>
        </button>
      </div>
    }
  </div>
}

// Shades what's still to come, with a dot for each case that will be decided.
view Future(issue: Issue, date: Date) {
  <div class="future" style.left="{across(date)}%"></div>
  for case in library.cases.values() if case.rules_on(issue) and case.decided > date {
    <span class="to-come" style.left="{across(case.decided)}%" style.top="{depth(case)}%"></span>
  }
}

view Threads(issue: Issue, threads: [Thread], pointed_at: Text?) {
  <svg
    class="threads"
    viewBox="0 0 100 {Court.all.size}"
    preserveAspectRatio="none"
    aria-hidden="true"
  >
    for thread in threads key thread {
      <path
        class="tie-{thread.tie.name}"
        class.is-lit={pointed_at is some(id) and thread.touches(id)}
        data-ends="{thread.from}>{thread.to}"
        d={thread.path(issue)}
      />
    }
  </svg>
}

view Node(
  case: Case,
  issue: Issue,
  label: Str,
  is_faded: Bool = false,
  children: view(),
  on.point: Text?,
) {
  <button
    class="node plain"
    class.is-faded={is_faded}
    style.left="{across(case.decided)}%"
    style.top="{depth(case)}%"
    data-node={case.id}
    data-tip="{case.name} ({case.decided.year}), {label}"
    aria-label="{case.name} ({case.decided.year}), {label}"
    on.click={reading.open(case.id)}
    on.pointerenter={on.point(case.id)}
    on.pointerleave={on.point(none)}
    on.focus={on.point(case.id)}
    on.blur={on.point(none)}
  >
    <span class="name" class.is-crowded={chart.is_crowded(case, issue)}>{case.party()}</span>
    children()
  </button>
}

view Legend() {
  <ul class="legend bare">
    <li><Symbol side={:tenant} standing={:binding}/>"For her"</li>
    <li><Symbol side={:landlord} standing={:binding}/>"Against her"</li>
    <li>
      <Symbol side={:tenant} standing={:persuasive}/>
      <Symbol side={:landlord} standing={:persuasive}/>
      "Only persuasive"
    </li>
    <li><Symbol side={:tenant} standing={:undermined}/>"Fallen point"</li>
    <li><i class="key-guest"></i>"From another issue"</li>
    <li><i class="key-relies"></i>"Relies on"</li>
    <li><i class="key-fallen"></i>"Lost support"</li>
    <li><i class="key-overrules"></i>"Overrules"</li>
    <li><i class="key-binds"></i>"Binds your court"</li>
  </ul>
}
