import ../law/findings { Ruling, Standing }
import ../law/overruling { Chain }
import ../wording { for_side, steps }
import ./reading { CaseLink }
import ./symbol { Symbol }

// `standing` is what the ruling is worth if it hasn't fallen.
pub view RulingNote(ruling: Ruling, standing: Standing) {
  <div class="ruling" class.has-fallen={not ruling.stands()}>
    <p class="point">
      <Symbol side={ruling.favors} standing={if ruling.stands() { standing } else { :undermined }}/>
      <span><b>{ruling.point.title}</b>", {for_side(ruling.favors)}"</span>
    </p>
    <p class="rule">
      if ruling.stands() { {ruling.rule} } else { <s>{ruling.rule}</s> }
    </p>
    if ruling.chains.any(chain => chain.links.size > 1) {
      <p class="flag">"Rests only on overruled law"</p>
    }
    for i, chain in ruling.chains key i { <ChainSteps chain={chain}/> }
    if ruling.stands() {
      for id in ruling.doubted_by {
        <p class="doubt">"Doubted by " <CaseLink id={id}/> ", but not overruled."</p>
      }
    }
  </div>
}

view ChainSteps(chain: Chain) {
  <ol class="chain bare" aria-label="Chain of citations">
    for i, step in steps(chain) key i {
      <li>"{step.before} " <CaseLink id={step.case}/> " {step.after}"</li>
    }
  </ol>
}
