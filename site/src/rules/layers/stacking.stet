// What a stack has to be, in terms of layers, parts and rules. Only claims use this.
import ../rig { Facing, Part }
import ../tag { body_tag }
import ./figure { Step }
import ./fitting { Fitted }
import ./links { demands }
import ./ordering { is_as_usual_as, is_behind }
import ./rulebook { Ruling }

// Whether each of `layers` is one of `others`, marked or not.
pub spec fn are_among(layers: [Fitted], others: [Fitted]) -> Bool {
  every layer in layers {
    any other in others {
      identical(layer, Fitted { ..other, is_in_loop: layer.is_in_loop })
    }
  }
}

// The parts that show from one direction, and the rules that bear on them.
pub data Scene { parts: [Part], rulings: [Ruling], facing: Facing }

pub spec fn scene_of(layers: [Fitted], rulings: [Ruling], facing: Facing) -> Scene {
  Scene { parts: layers.map(layer => layer.part), rulings, facing }
}

// Whether the step quotes a rule that's in force, about two parts that both show.
pub spec fn Scene.bears_out(self, step: Step) -> Bool {
  @rulings.has(step.ruling)
    and step.part == step.ruling.id.rule.part
    and step.relation == step.ruling.id.rule.relation
    and @parts.has(step.lower())
    and @parts.has(step.upper())
    and demands(step.ruling, @facing, step.lower(), step.upper())
}

// Each step goes down from where the last one ended, and yet they come back to the top.
pub spec fn Scene.has_contradiction(self, steps: [Step]) -> Bool {
  steps.size > 0
    and (every step in steps { @bears_out(step) })
    and (every i in 1..steps.size { steps[i - 1].lower() == steps[i].upper() })
    and steps[steps.size - 1].lower() == steps[0].upper()
}

// Whether one of the loops quotes this rule about these two parts.
pub spec fn is_quoted(ruling: Ruling, lower: Part, upper: Part, loops: [List<Step>]) -> Bool {
  any steps in loops {
    any step in steps {
      step.ruling == ruling and step.lower() == lower and step.upper() == upper
    }
  }
}

pub spec fn is_mentioned(part: Part, loops: [List<Step>]) -> Bool {
  any steps in loops {
    any step in steps { step.part == part or step.other == part }
  }
}

// Whether the loops are all real, and between them have every step of every contradiction.
pub spec fn Scene.is_reported_by(self, loops: [List<Step>]) -> Bool {
  (every steps in loops { @has_contradiction(steps) })
    and (every steps: List<Step> {
      if @has_contradiction(steps) {
        every step in steps { is_quoted(step.ruling, step.lower(), step.upper(), loops) }
      }
    })
}

// If a rule wants two layers the other way round, then it's quoted, and both are marked.
pub spec fn breaks_no_rule_silently(
  layers: [Fitted],
  loops: [List<Step>],
  rulings: [Ruling],
  facing: Facing,
) -> Bool {
  every later in 0..layers.size {
    every earlier in 0..=later {
      every ruling in rulings {
        if demands(ruling, facing, layers[later].part, layers[earlier].part) {
          layers[later].is_in_loop
            and layers[earlier].is_in_loop
            and is_quoted(ruling, layers[later].part, layers[earlier].part, loops)
        }
      }
    }
  }
}

// Whether `order`, which has places in `parts`, keeps every rule that's in none of the loops.
pub spec fn Scene.allows(self, order: [Size], loops: [List<Step>]) -> Bool {
  every under, lower in @parts {
    every over, upper in @parts {
      every ruling in @rulings {
        if demands(ruling, @facing, lower, upper) and not is_quoted(ruling, lower, upper, loops) {
          is_behind(order, under, over)
        }
      }
    }
  }
}

// Whether `layers` is `usual`, taken in this order.
pub spec fn is_taken_in(order: [Size], layers: [Fitted], usual: [Fitted]) -> Bool {
  is_permutation(order, range_list(0, usual.size))
    and layers.size == order.size
    and every i, layer in layers {
      usual.get(order[i]) is some(other)
        and identical(layer, Fitted { ..other, is_in_loop: layer.is_in_loop })
    }
}

// Any other order that puts two of an item's layers back has to break a rule, or turn two others
// round.
pub spec fn Scene.is_best(self, order: [Size], usual: [Fitted], loops: [List<Step>]) -> Bool {
  owners = usual.map(layer => layer.tag)
  every other: List<Size> {
    if @allows(other, loops) and is_as_usual_as(other, order, owners) {
      is_as_usual_as(order, other, owners)
    }
  }
}

// No item covers its own layers needlessly.
pub spec fn Scene.keeps_items_in_order(
  self,
  layers: [Fitted],
  usual: [Fitted],
  loops: [List<Step>],
) -> Bool {
  any order: List<Size> {
    is_taken_in(order, layers, usual) and @is_best(order, usual, loops)
  }
}

// Whether the body is drawn over an item's layer of the same part.
pub spec fn buries_an_item(layers: [Fitted]) -> Bool {
  any later, upper in layers {
    any lower in layers[..later] {
      upper.part == lower.part and upper.tag == body_tag and lower.tag != body_tag
    }
  }
}

// Whether no rule wants any two of the parts the other way round.
pub spec fn Scene.is_in_order(self) -> Bool {
  every later, lower in @parts {
    every upper in @parts[..=later] {
      every ruling in @rulings { not demands(ruling, @facing, lower, upper) }
    }
  }
}
