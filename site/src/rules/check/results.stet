// Check wardrobe's list, as the page shows it.
import ./search { Progress }
import ./wardrobe_problem { WardrobeProblem }

pub type CheckResults {
  rows: Map<Text, WardrobeProblem> = Map(),
  pub readonly is_complete: Bool = false,
}

pub fn CheckResults.new() -> CheckResults { CheckResults {} }

// A row that comes again replaces itself.
pub fn CheckResults.add(edit self, take progress: Progress) {
  claim @is_complete == progress.is_finished
  claim @rows.is_empty() == ((old @rows).is_empty() and progress.found.is_empty())

  @is_complete = progress.is_finished
  for problem in take progress.found {
    id = problem.fault.id()
    @rows[id] = problem
  }
}

// Loops come first, from the shortest, and then swaps, and then drawings.
pub fn CheckResults.problems(self) -> List<WardrobeProblem> {
  claim is_permutation(result, @rows.values())
  claim every i in 1..result.size {
    result[i - 1].fault is not :gap(_, _) or result[i].fault is :gap(_, _)
  }

  @rows.values().sorted_by(problem => match problem.fault {
    :rule_loop(steps) => (0, steps.size)
    :dispute(_) => (1, 0)
    :gap(_, _) => (2, 0)
  })
}

const all_fit = "Every outfit on the racks fits."

pub fn CheckResults.verdict(self) -> Text {
  claim (result == all_fit) == (@is_complete and @rows.is_empty())
  claim @is_complete or result.starts_with("This check is incomplete.")

  if @is_complete and @rows.is_empty() { return all_fit }
  drawings = @rows.count((_, problem) => problem.fault is :gap(_, _))
  contradictions = (@rows.size - drawings).with_noun("contradiction", "contradictions")
  counts = "{contradictions} and {drawings.with_noun("drawing", "drawings")} to make"
  if @is_complete { return "{counts}." }
  "This check is incomplete. It had found {counts} when it stopped, and there may be more."
}
