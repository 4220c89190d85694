// Gathers what's wrong with an outfit from all four directions, and puts it in words.
import ./figure { Stack, Step }
import ./fitting { Fitted, Request }
import ./outfit { Tag }
import ./rig { Facing, Part }
import ./rulebook { Ruling }

// An alternate that has yet to be drawn.
pub data Gap { tag: Tag, item_name: Text, part: Part, request: Request }

pub type Trouble = rule_loop(List<Step>) | dispute(layer: Text, requests: List<Request>) | gap(Gap)

pub data Problem { trouble: Trouble, facings: List<Facing> }

// Contradictions come first. A trouble that shows from several directions is listed once.
pub fn find_problems(stacks: [Stack]) -> List<Problem> {
  var problems = List<Problem>()
  for stack in stacks {
    for trouble in troubles_in(stack) {
      match problems.find_where(problem => problem.trouble == trouble) {
        none => problems.push(Problem { trouble, facings: [stack.facing] })
        some(at) => if not problems[at].facings.has(stack.facing) {
          problems[at].facings.push(stack.facing)
        }
      }
    }
  }

  problems.sorted_by(problem => not problem.is_contradiction())
}

fn troubles_in(stack: Stack) -> List<Trouble> {
  stack.loops.map(steps => Trouble.rule_loop(steps)) + stack.layers.filter_map(trouble_with)
}

fn trouble_with(layer: Fitted) -> Trouble? {
  match layer.fit {
    :disputed(requests) => Trouble.dispute(layer.label(), requests)
    :missing(request) =>
      Trouble.gap(Gap { tag: layer.tag, item_name: layer.item_name, part: layer.part, request })
    :plain | :swapped(_) | :hidden(_) => none
  }
}

pub fn Problem.is_contradiction(self) -> Bool { @trouble is not :gap(_) }

pub fn Problem.title(self) -> Text {
  match @trouble {
    :rule_loop(_) => "Contradictory order"
    :dispute(_, _) => "Contradictory swaps"
    :gap(_) => "Missing alternate"
  }
}

pub fn Problem.sentences(self) -> List<Text> {
  match @trouble {
    :rule_loop(steps) => steps.map(step_sentence)
    :dispute(layer, requests) =>
      requests.map(request => "{request.asker} wants “{layer}” {request.alternate}.")
    :gap(gap) => [
      "{gap.item_name} has no “{gap.request.alternate}” {gap.part.label()}, which {gap.request.asker} needs.",
    ]
  }
}

pub fn step_sentence(step: Step) -> Text {
  "{step.ruling.author} puts {step.part.label()} {step.relation.name} {step.other.label()}."
}

pub fn ruling_sentence(ruling: Ruling) -> Text {
  rule = ruling.id.rule
  others = rule.others.map(other => other.label()).join(", ")
  scope: Text = if rule.facings == Facing.all {
    ""
  } else {
    ", facing {facings_in_words(rule.facings)}"
  }

  "{ruling.author} puts {rule.part.label()} {rule.relation.name} {others}{scope}."
}

pub fn facings_in_words(facings: [Facing]) -> Text {
  if facings.size == Facing.all.size {
    "all directions"
  } else {
    facings.map(facing => facing.name).join(", ")
  }
}
