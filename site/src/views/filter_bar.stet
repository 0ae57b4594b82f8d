import ../law/filters { Filters }
import ../law/search { Results }
import ../law/topics { Fact, Issue }
import ../wording { other_way }
import ./symbol { Symbol }

pub view FilterBar(issue: Issue, filters: Filters, results: Results, on.change: Filters) {
  fn tick(fact: Fact, is_ticked: Bool) {
    others = filters.facts.filter(other => other != fact)
    on.change(Filters { ..filters, facts: if is_ticked { others + [fact] } else { others } })
  }

  <section class="filters" aria-label="Filters">
    <div class="line" role="group" aria-label="Facts like hers">
      <span class="eyebrow">"Facts like hers"</span>
      for fact in issue.facts() {
        is_ticked = filters.facts.has(fact)
        <button class="fact" aria-pressed={is_ticked} on.click={tick(fact, not is_ticked)}>
          {fact.title}
        </button>
      }
    </div>
    <div class="line">
      <label>
        <input
          type="checkbox"
          role="switch"
          checked={filters.only_favorable}
          on.change={on.change(Filters { ..filters, only_favorable: checked })}
        />
        "Only wins for tenants"
      </label>
      if filters.facts.size > 1 {
        <label>
          <input
            type="checkbox"
            role="switch"
            checked={filters.match_every_fact}
            on.change={on.change(Filters { ..filters, match_every_fact: checked })}
          />
          "Match every fact"
        </label>
      }
      if not filters.facts.is_empty() or filters.only_favorable {
        <button class="link" on.click={on.change(Filters {})}>"Clear filters"</button>
      }
      <OtherWay results={results}/>
    </div>
  </section>
}

// This is beside the filters and always drawn, so that narrowing the list can't flatter her case.
view OtherWay(results: Results) {
  hidden = results.hidden_against()

  <p class="other-way" class.is-clear={results.binding_against.is_empty()} role="status">
    <Symbol
      side={:landlord}
      standing={if results.binding_against.is_empty() { :persuasive } else { :binding }}
    />
    <span>
      <b>{other_way(results.binding_against.size)}</b>
      if hidden > 0 { " ({hidden} hidden by your filters)" }
    </span>
  </p>
}
