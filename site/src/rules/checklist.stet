// Check wardrobe's list, as the page shows it.
import ./fitting { Piece }
import ./item { Item }
import ./pairs { pairs_among }
import ./problem { Named, named, names_of }
import ./pool { in_check_order }
import ./rulebook { Rulebook, Ruling, added_among, switched_off_among }
import ./survey { Progress }
import ./wardrobe { Wardrobe }
import ./wardrobe_problem { WardrobeProblem }
import ./wording { in_words, ruling_sentence }

pub type Checklist {
  rows: Map<Text, WardrobeProblem> = Map(),
  pub readonly is_complete: Bool = false,
}

pub fn Checklist.new() -> Checklist { Checklist {} }

// A row that comes again replaces itself.
pub fn Checklist.add(edit self, take progress: Progress) {
  claim @is_complete == progress.is_finished
  claim @rows.is_empty() == ((old @rows).is_empty() and progress.found.is_empty())

  @is_complete = progress.is_finished
  for problem in take progress.found {
    id = problem.fault.id()
    @rows[id] = problem
  }
}

// Loops come first, from the shortest, and then swaps, and then drawings.
pub fn Checklist.problems(self) -> List<WardrobeProblem> {
  claim is_permutation(result, @rows.values())
  claim every i in 1..result.size {
    result[i - 1].fault is not :gap(_, _) or result[i].fault is :gap(_, _)
  }

  @rows.values().sorted_by(problem => match problem.fault {
    :rule_loop(steps) => (0, steps.size)
    :dispute(_) => (1, 0)
    :gap(_, _) => (2, 0)
  })
}

const all_fit = "Every outfit on the racks fits."

pub fn Checklist.verdict(self) -> Text {
  claim (result == all_fit) == (@is_complete and @rows.is_empty())
  claim @is_complete or result.starts_with("This check is incomplete.")

  if @is_complete and @rows.is_empty() { return all_fit }
  drawings = @rows.count((_, problem) => problem.fault is :gap(_, _))
  contradictions = (@rows.size - drawings).with_noun("contradiction", "contradictions")
  counts = "{contradictions} and {drawings.with_noun("drawing", "drawings")} to make"
  if @is_complete { return "{counts}." }
  "This check is incomplete. It had found {counts} when it stopped, and there may be more."
}

// What the check left out, and which of the artist's own rules it went by.
pub data Scope {
  retired: List<Named>,
  switched_off: List<Ruling>,
  never_together: List<(Named, Named)>,
  added: List<Ruling>,
}

pub fn Scope.new(body: Frozen<Item>, wardrobe: Wardrobe, rulebook: Rulebook) -> Scope {
  items = in_check_order(wardrobe)
  rulings = rulebook.rulings((items + [body]).map(item => Piece { item, dye: item.dye }))
  Scope {
    retired: items.filter(item => item.is_retired).map(named),
    switched_off: switched_off_among(rulings),
    never_together: pairs_among(items).map(((a, b)) => (named(items[a]), named(items[b]))),
    added: added_among(rulings),
  }
}

pub fn Scope.sentences(self) -> List<Text> {
  var sentences = List<Text>()
  if not @retired.is_empty() {
    sentences.push("Left out as retired: {in_words(names_of(@retired))}.")
  }

  if not @switched_off.is_empty() {
    sentences.push("Left out as switched off: {@switched_off.map(ruling_sentence).join(" ")}")
  }

  if not @never_together.is_empty() {
    sentences.push(
      "Left out as never worn together: {@never_together.map(pair_in_words).join("; ")}."
    )
  }

  if sentences.is_empty() { ["Nothing is left out."] } else { sentences }
}

pub fn pair_in_words(pair: (Named, Named)) -> Text { "{pair.0.name} with {pair.1.name}" }
