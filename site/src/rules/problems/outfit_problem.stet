// What's wrong with one outfit, from all four directions. Each problem is a card on the page.
import ../item { Item, Layer }
import ../layers/figure { Figure, Stack, Step, dress }
import ../layers/fitting { Fitted, Piece, Request }
import ../layers/links { demands }
import ../layers/rulebook { RuleId, Rulebook, Ruling }
import ../layers/spot { Spot, has_every_layer, spot_of }
import ../layers/stacking { breaks_no_rule_silently }
import ../outfit { Outfit }
import ../rig { Facing }
import ../wardrobe { Wardrobe }
import ./problem { Gap, Named, ProblemKind }
import ./wording { step_sentence }

part proofs/everything_fits

pub type OutfitFault =
  | rule_loop(List<Step>)
  | dispute(layer: Text, requests: List<Request>)
  | gap(lacking: Gap, asker: Text)

pub data OutfitProblem { fault: OutfitFault, facings: List<Facing> }

pub spec fn shows(stack: Stack, fault: OutfitFault) -> Bool {
  match fault {
    :rule_loop(steps) => stack.loops.has(steps)
    :dispute(label, requests) => any layer in stack.layers {
      layer.label() == label and layer.fit == :disputed(requests)
    }
    :gap(gap, asker) => any layer in stack.layers {
      (layer.tag, layer.item_name, layer.part) == (gap.owner.tag, gap.owner.name, gap.part)
        and layer.fit == :missing(Request { asker, alternate: gap.alternate })
    }
  }
}

// A loop is the same loop, whichever of its steps is told first.
spec fn are_the_same(a: OutfitFault, b: OutfitFault) -> Bool {
  if a is :rule_loop(steps) and b is :rule_loop(others) {
    every step: Step { steps.has(step) == others.has(step) }
  } else {
    a == b
  }
}

spec fn is_clean(stack: Stack) -> Bool {
  stack.loops.is_empty()
    and every layer in stack.layers { layer.fit is not :missing(_) | :disputed(_) }
}

pub spec fn is_listed(fault: OutfitFault, facing: Facing, problems: [OutfitProblem]) -> Bool {
  any problem in problems {
    are_the_same(problem.fault, fault) and problem.facings.has(facing)
  }
}

spec fn lists_all_of(stack: Stack, problems: [OutfitProblem]) -> Bool {
  every fault: OutfitFault {
    if shows(stack, fault) { is_listed(fault, stack.facing, problems) }
  }
}

spec fn is_real(problem: OutfitProblem, stacks: [Stack]) -> Bool {
  not problem.facings.is_empty()
    and (any stack in stacks { shows(stack, problem.fault) })
    and (every facing in problem.facings { is_seen(problem.fault, facing, stacks) })
}

spec fn is_seen(fault: OutfitFault, facing: Facing, stacks: [Stack]) -> Bool {
  any stack in stacks {
    stack.facing == facing
      and any shown: OutfitFault { shows(stack, shown) and are_the_same(shown, fault) }
  }
}

spec fn has_no_repeats(problems: [OutfitProblem]) -> Bool {
  every later in 0..problems.size {
    every earlier in 0..later {
      not are_the_same(problems[earlier].fault, problems[later].fault)
    }
  }
}

// Contradictions come first. A fault that shows from several directions is listed once.
pub fn find_problems(stacks: [Stack]) -> List<OutfitProblem> {
  claim every stack in stacks { lists_all_of(stack, result) }
  claim every problem in result { is_real(problem, stacks) }
  claim has_no_repeats(result)
  claim result.is_empty() == every stack in stacks { is_clean(stack) }

  var problems = List<OutfitProblem>()
  for done, stack in stacks {
    invariant has_no_repeats(problems) and every problem in problems { is_real(problem, stacks) }
    invariant every earlier in stacks[..done] { lists_all_of(earlier, problems) }
    invariant problems.is_empty() == every earlier in stacks[..done] { is_clean(earlier) }

    faults = faults_in(stack)
    for noted, fault in faults {
      invariant has_no_repeats(problems) and every problem in problems { is_real(problem, stacks) }
      invariant every earlier in stacks[..done] { lists_all_of(earlier, problems) }
      invariant every other in faults[..noted] { is_listed(other, stack.facing, problems) }
      invariant problems.is_empty()
        == (noted == 0 and every earlier in stacks[..done] { is_clean(earlier) })

      note(edit problems, fault, stack.facing)
    }
  }

  problems.sorted_by(problem => not problem.is_contradiction())
}

fn note(edit problems: List<OutfitProblem>, fault: OutfitFault, facing: Facing) {
  claim every other: OutfitFault {
    every side: Facing {
      is_listed(other, side, problems)
        == (is_listed(other, side, old problems) or (are_the_same(other, fault) and side == facing))
    }
  }

  claim every problem in problems {
    problem.fault == fault or any earlier in old problems { earlier.fault == problem.fault }
  }

  claim if has_no_repeats(old problems) { has_no_repeats(problems) }
  claim if every problem in old problems { not problem.facings.is_empty() } {
    every problem in problems { not problem.facings.is_empty() }
  }

  match problems.find_where(problem => problem.fault.is_same_as(fault)) {
    none => problems.push(OutfitProblem { fault: fault, facings: [facing] })
    some(at) => if not problems[at].facings.has(facing) { problems[at].facings.push(facing) }
  }
}

pub fn OutfitFault.is_same_as(self, other: OutfitFault) -> Bool {
  claim result == are_the_same(self, other)

  (:rule_loop(steps), :rule_loop(others)) = (self, other) else return self == other
  steps.all(step => others.has(step)) and others.all(step => steps.has(step))
}

fn faults_in(stack: Stack) -> List<OutfitFault> {
  claim every fault: OutfitFault { result.has(fault) == shows(stack, fault) }
  claim result.is_empty() == is_clean(stack)

  stack.loops.map(steps => OutfitFault.rule_loop(steps)) + stack.layers.filter_map(fault_with)
}

fn fault_with(layer: Fitted) -> OutfitFault? {
  match layer.fit {
    :disputed(requests) => OutfitFault.dispute(layer.label(), requests)
    :missing(request) => {
      owner = Named { tag: layer.tag, name: layer.item_name }
      OutfitFault.gap(Gap { owner, part: layer.part, alternate: request.alternate }, request.asker)
    }
    :plain | :swapped(_) | :hidden(_) => none
  }
}

pub fn OutfitProblem.is_contradiction(self) -> Bool { @fault is not :gap(_, _) }

pub fn OutfitProblem.kind(self) -> ProblemKind {
  match @fault {
    :rule_loop(_) => :rule_loop
    :dispute(_, _) => :dispute
    :gap(_, _) => :gap
  }
}

pub fn OutfitProblem.sentences(self) -> List<Text> {
  match @fault {
    :rule_loop(steps) => steps.map(step_sentence)
    :dispute(layer, requests) =>
      requests.map(request => "{request.asker} wants “{layer}” {request.alternate}.")
    :gap(gap, asker) => [gap.sentence([asker])]
  }
}
