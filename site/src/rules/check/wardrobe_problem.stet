// What's wrong with the wardrobe, whichever outfits show it. Each problem is a row of Check
// wardrobe's list. A card tells of one layer in one outfit, but a row names every item concerned.
import ../layers/figure { Step }
import ../outfit { Outfit }
import ../problems/problem { Gap, Named, ProblemKind, names_of }
import ../problems/wording { in_words, step_sentence }
import ../rig { Facing, Part }
import ./tangle { lines_of }

pub data Wish { asker: Named, alternate: Text }

// Two items that want different alternates, and every item whose layer they can dispute.
pub data Dispute { part: Part, first: Wish, second: Wish, owners: List<Named> }

pub type WardrobeFault =
  | rule_loop(List<Step>)
  | dispute(Dispute)
  | gap(lacking: Gap, askers: List<Named>)

// An outfit that shows a fault, and a direction from which it does.
pub data Sample { outfit: Outfit, facing: Facing }

pub data WardrobeProblem { fault: WardrobeFault, facings: List<Facing>, sample: Sample }

// No two rows have the same id, even where their items have the same names.
pub fn WardrobeFault.id(self) -> Text {
  match self {
    :rule_loop(steps) => lines_of(steps)
      .map(line => "{line.owner else "-"} {line.part.name} {line.relation.name} {line.other.name}")
      .join(", ")
    :dispute(it) => "{it.part.name} {it.first.asker.tag} {it.second.asker.tag}"
    :gap(it, _) => "{it.owner.tag} {it.part.name} {it.alternate}"
  }
}

pub fn WardrobeFault.kind(self) -> ProblemKind {
  match self {
    :rule_loop(_) => :rule_loop
    :dispute(_) => :dispute
    :gap(_, _) => :gap
  }
}

pub fn WardrobeFault.sentences(self) -> List<Text> {
  match self {
    :rule_loop(steps) => steps.map(step_sentence)
    :dispute(Dispute { part, first, second, owners }) => [
      "{first.asker.name} wants {part.label()} {first.alternate}, and {second.asker.name} wants it {second.alternate}, for {in_words(names_of(owners))}.",
    ]
    :gap(gap, askers) => [gap.sentence(names_of(askers))]
  }
}
