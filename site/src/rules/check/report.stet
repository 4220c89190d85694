// What's exported from Check wardrobe: every row, and what the check went by.
import json { Json }
import ../codes/code_text
import ../codes/share_code
import ../item { Relation }
import ../problems/problem { Named, ProblemKind, names_of }
import ../problems/wording { ruling_sentence, section, with_facings }
import ../rig { Facing, Part }
import ../tag { Tag }
import ../wardrobe { Wardrobe }
import ./results { CheckResults }
import ./scope { CheckScope, pair_in_words }
import ./wardrobe_problem { WardrobeProblem }

// `tag` is none for one of the artist's own rules.
data StepEntry { tag: Tag?, part: Part, relation: Relation, other: Part }
StepEntry is Json { writes_null = true }

data RuleEntry { tag: Tag?, rule: Text }
RuleEntry is Json { writes_null = true }

data WishEntry { tag: Tag, name: Text, version: Text }
data OrderEntry { steps: List<StepEntry> }
data SwapsEntry { part: Part, wanted_by: List<WishEntry>, layers_of: List<Named> }
data GapEntry { tag: Tag, name: Text, part: Part, version: Text, needed_by: List<Named> }

type FaultEntry =
  | contradictory_order(OrderEntry)
  | contradictory_swaps(SwapsEntry)
  | missing_alternate(GapEntry)

FaultEntry is Json { tag = :member("kind") }

fn FaultEntry.kind(self) -> ProblemKind {
  match self {
    :contradictory_order(_) => :rule_loop
    :contradictory_swaps(_) => :dispute
    :missing_alternate(_) => :gap
  }
}

data TryOn { share_code: Text, facing: Facing, wearing: List<Tag> }
data RowEntry { words: Text, facings: List<Facing>, problem: FaultEntry, try_on: TryOn }

pub type CheckReport {
  is_complete: Bool,
  summary: Text,
  rows: List<RowEntry>,
  retired_items: List<Named>,
  rules_switched_off: List<RuleEntry>,
  never_worn_together: List<(Named, Named)>,
  rules_added: List<Text>,
}

pub CheckReport is Json

pub fn CheckReport.new(
  results: CheckResults,
  scope: CheckScope,
  wardrobe: Wardrobe,
) -> CheckReport {
  claim result.is_complete == results.is_complete
  claim result.never_worn_together == scope.never_together
  claim if results.problems() returns problems {
    result.rows.size == problems.size and every i, problem in problems {
      result.rows[i].facings == problem.facings
        and result.rows[i].words == problem.fault.sentences().join(" ")
        and code_text.spells(
          result.rows[i].try_on.share_code,
          share_code.choices_of(problem.sample.outfit, wardrobe),
        )
    }
  }

  CheckReport {
    is_complete: results.is_complete,
    summary: results.verdict(),
    rows: results.problems().map(problem => row_entry(problem, wardrobe)),
    retired_items: scope.retired,
    rules_switched_off: scope.switched_off.map(it => RuleEntry {
      tag: it.id.owner,
      rule: ruling_sentence(it),
    }),
    never_worn_together: scope.never_together,
    rules_added: scope.added.map(ruling_sentence),
  }
}

fn row_entry(problem: WardrobeProblem, wardrobe: Wardrobe) -> RowEntry {
  outfit = problem.sample.outfit
  RowEntry {
    words: problem.fault.sentences().join(" "),
    facings: problem.facings,
    problem: match problem.fault {
      :rule_loop(steps) => :contradictory_order(OrderEntry {
        steps: steps.map(it => StepEntry {
          tag: it.ruling.id.owner,
          part: it.part,
          relation: it.relation,
          other: it.other,
        }),
      })
      :dispute(it) => :contradictory_swaps(SwapsEntry {
        part: it.part,
        wanted_by: [it.first, it.second].map(wish => WishEntry {
          tag: wish.asker.tag,
          name: wish.asker.name,
          version: wish.alternate,
        }),
        layers_of: it.owners,
      })
      :gap(it, askers) => :missing_alternate(GapEntry {
        tag: it.owner.tag,
        name: it.owner.name,
        part: it.part,
        version: it.alternate,
        needed_by: askers,
      })
    },
    try_on: TryOn {
      share_code: share_code.encode(outfit, wardrobe),
      facing: problem.sample.facing,
      wearing: outfit.listed().map(worn => worn.tag),
    },
  }
}

pub fn CheckReport.as_json(self) -> Text { json.pretty(json.encode(self)) }

pub fn CheckReport.as_text(self) -> Text {
  var text = "Wardrobe check: {if @is_complete { "complete" } else { "INCOMPLETE" }}\n{@summary}\n"

  // A bare "none" would say too much of a check that didn't finish.
  so_far = if @is_complete { "" } else { " found so far" }
  for kind in ProblemKind.all {
    plural = if kind == :gap { "s" } else { "" }
    rows = @rows.filter(row => row.problem.kind() == kind)
    text += section("{kind.title}{plural}{so_far}", rows.map(row_lines))
  }

  text += section("Left out as retired", names_of(@retired_items))
  text += section("Left out as switched off", @rules_switched_off.map(it => it.rule))
  if not @never_worn_together.is_empty() {
    text += section("Left out as never worn together", @never_worn_together.map(pair_in_words))
  }

  text + section("Rules added", @rules_added)
}

fn row_lines(row: RowEntry) -> Text {
  "{with_facings([row.words], row.facings)}\n    Try on: {row.try_on.share_code}"
}
