import icons { Icon }
import ../rules/layers/rulebook { switched_off_among }
import ../rules/problems/outfit_problem { OutfitProblem }
import ../rules/problems/wording { ruling_sentence, step_sentence }
import ../state/camera
import ../state/dressing
import ../state/studio
import ../state/workshop

pub view ProblemList() {
  live contradictions = dressing.problems.count(problem => problem.is_contradiction())
  live gaps = dressing.problems.size - @contradictions
  live rules_off = switched_off_among(dressing.figure.rulings).size

  <div class="problems" tabindex="-1">
    <p class="verdict" class.fits={dressing.problems.is_empty()} role="status">
      if dressing.problems.is_empty() {
        <Icon name={icons.circle_check}/>
        if @rules_off == 0 {
          "Everything fits, from all four directions."
        } else {
          "Everything fits, with {@rules_off.with_noun("rule", "rules")} switched off."
        }
      } else {
        "{@contradictions.with_noun("contradiction", "contradictions")}, "
        "{@gaps.with_noun("missing alternate", "missing alternates")}"
      }
    </p>
    for i, problem in dressing.problems key i { <ProblemCard problem={problem}/> }
  </div>
}

view ProblemCard(problem: OutfitProblem) {
  <article class="problem" class.contradiction={problem.is_contradiction()}>
    <header>
      <h2>{problem.kind().title}</h2>
      for facing in problem.facings {
        <button
          class="link"
          aria-label="Show it facing {facing.name}"
          on.click={camera.face(facing)}
        >
          {facing.name}
        </button>
      }
    </header>
    if problem.fault is :rule_loop(steps) {
      for i, step in steps key i {
        <div class="line">
          <p>{step_sentence(step)}</p>
          <button
            class="link"
            aria-label="Switch off: {step_sentence(step)}"
            on.click={studio.switch_rule(step.ruling.id, false)}
          >
            "Switch off"
          </button>
        </div>
        if step.ruling.id.rule.others.size > 1 {
          <small>"That switches off the whole rule: {ruling_sentence(step.ruling)}"</small>
        }
      }
    } else {
      for i, sentence in problem.sentences() key i { <p>{sentence}</p> }
    }
    <small>
      match problem.fault {
        :rule_loop(_) => "No order keeps all of these, so their layers stay red."
        :dispute(
          _, _,
        ) => "It can only be one, so it stays red until an item comes off or is changed."
        :gap(gap, _) => {
          "Until it's drawn, it shows in magenta. "
          if studio.wardrobe.items.get(gap.owner.tag) is some(item) {
            <button class="link" on.click={workshop.draw(gap, item)}>"Draw it"</button>
          }
        }
      }
    </small>
  </article>
}
