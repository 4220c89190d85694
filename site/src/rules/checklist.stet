// Check wardrobe's list, as the page shows it.
import ./misfit { Misfit }
import ./survey { Progress }

pub type Checklist { rows: Map<Text, Misfit> = Map(), pub readonly is_complete: Bool = false }

pub fn Checklist.new() -> Checklist { Checklist {} }

// A row that comes again replaces itself.
pub fn Checklist.add(edit self, take progress: Progress) {
  @is_complete = progress.is_finished
  for misfit in take progress.found {
    id = misfit.fault.id()
    @rows[id] = misfit
  }
}

// Loops come first, from the shortest, and then swaps, and then drawings.
pub fn Checklist.misfits(self) -> List<Misfit> {
  @rows.values().sorted_by(misfit => match misfit.fault {
    :rule_loop(steps) => (0, steps.size)
    :dispute(_) => (1, 0)
    :drawing(_) => (2, 0)
  })
}

pub fn Checklist.verdict(self) -> Text {
  if @is_complete and @rows.is_empty() { return "Every outfit on the racks fits." }
  drawings = @rows.count((_, misfit) => misfit.fault is :drawing(_))
  contradictions = (@rows.size - drawings).with_noun("contradiction", "contradictions")
  counts = "{contradictions} and {drawings.with_noun("drawing", "drawings")} to make"
  if @is_complete { return "{counts}." }
  "This check is incomplete. It had found {counts} when it stopped, and there may be more."
}
