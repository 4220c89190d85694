// The layering rules that bear on the outfit, and a form for adding one.
import icons { Icon }
import ../rules/item { Relation, Rule }
import ../rules/layers/rulebook { Ruling }
import ../rules/problems/wording { ruling_sentence }
import ../rules/rig { Facing, Part }
import ../state/dressing
import ../state/studio

pub view RuleList() {
  <NewRule/>
  <h2 class="eyebrow">"Rules for this outfit"</h2>
  <ul class="rules" tabindex="-1">
    for i, ruling in dressing.figure.rulings key i { <Row ruling={ruling}/> }
  </ul>
}

view Row(ruling: Ruling) {
  <li>
    <label class.off={not ruling.is_on}>
      <input
        type="checkbox"
        role="switch"
        checked={ruling.is_on}
        on.change={studio.switch_rule(ruling.id, checked)}
      />
      {ruling_sentence(ruling)}
    </label>
    if ruling.id.owner is none {
      <button
        class="icon ghost small"
        aria-label="Delete: {ruling_sentence(ruling)}"
        on.click={studio.remove_rule(ruling.id.rule)}
      >
        <Icon name={icons.x}/>
      </button>
    }
  </li>
}

view NewRule() {
  var part = Part.belt
  var relation = Relation.under
  var other = Part.shirt
  var facings: List<Facing> = Facing.all

  live objection: Text? = if @part == @other {
    "Choose two different parts."
  } else if @facings.is_empty() {
    "Choose at least one direction."
  } else {
    none
  }

  fn add() {
    if @objection is none {
      studio.add_rule(Rule {
        part: @part,
        relation: @relation,
        others: [@other],
        facings: @facings,
      })
    }
  }

  fn set_facing(facing: Facing, is_wanted: Bool) {
    @facings = Facing.all.filter(it => if it == facing { is_wanted } else { @facings.has(it) })
  }

  <form on.submit={add()}>
    <div class="terms">
      <PartChoice label="Part" part={edit @part}/>
      <select aria-label="Goes" value={edit @relation}>
        for choice in Relation.all { <option value={choice.name}>{choice.name}</option> }
      </select>
      <PartChoice label="Other part" part={edit @other}/>
    </div>
    <div class="row">
      for facing in Facing.all {
        <label>
          <input
            type="checkbox"
            checked={@facings.has(facing)}
            on.change={set_facing(facing, checked)}
          />
          {facing.name}
        </label>
      }
    </div>
    <div class="row">
      <button class="small" disabled={@objection is not none}>"Add rule"</button>
      <small class="muted">{@objection else "It will hold for every outfit."}</small>
    </div>
  </form>
}

view PartChoice(label: Str, edit part: Part) {
  <select aria-label={label} value={edit @part}>
    for choice in Part.all.sorted_by(it => it.label()) {
      <option value={choice.name}>{choice.label()}</option>
    }
  </select>
}
