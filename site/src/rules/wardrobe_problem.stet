// What's wrong with the wardrobe, whichever outfits show it. Each problem is a row of Check
// wardrobe's list. A card tells of one layer in one outfit, but a row names every item concerned.
import json { Json }
import ./figure { Step }
import ./outfit_problem { Gap, step_sentence }
import ./fitting { Request }
import ./item { Item }
import ./outfit { Outfit, Tag }
import ./rig { Facing, Part }
import ./tangle { lines_of }

pub data Named { tag: Tag, name: Text }
pub Named is Json

pub fn named(item: Frozen<Item>) -> Named { Named { tag: item.tag, name: item.name } }

// An alternate that the owner lacks, and every item that needs it.
pub data Drawing { owner: Named, part: Part, alternate: Text, askers: List<Named> }

// The drawing as it's told on the card of the first item that needs it.
pub fn Drawing.gap(self) -> Gap {
  request = Request { asker: @askers[0].name, alternate: @alternate }
  Gap { tag: @owner.tag, item_name: @owner.name, part: @part, request }
}

pub data Wish { asker: Named, alternate: Text }

// Two items that want different alternates, and every item whose layer they can dispute.
pub data Dispute { part: Part, first: Wish, second: Wish, owners: List<Named> }

pub type WardrobeFault = rule_loop(List<Step>) | dispute(Dispute) | drawing(Drawing)

// An outfit that shows a fault, and a direction from which it does.
pub data Sample { outfit: Outfit, facing: Facing }

pub data WardrobeProblem { fault: WardrobeFault, facings: List<Facing>, sample: Sample }

// No two rows have the same id, even where their items have the same names.
pub fn WardrobeFault.id(self) -> Text {
  match self {
    :rule_loop(steps) => lines_of(steps)
      .map(line => "{line.owner else "-"} {line.part.name} {line.relation.name} {line.other.name}")
      .join(", ")
    :dispute(it) => "{it.part.name} {it.first.asker.tag} {it.second.asker.tag}"
    :drawing(it) => "{it.owner.tag} {it.part.name} {it.alternate}"
  }
}

pub fn WardrobeFault.title(self) -> Text {
  match self {
    :rule_loop(_) => "Contradictory order"
    :dispute(_) => "Contradictory swaps"
    :drawing(_) => "Missing alternate"
  }
}

pub fn WardrobeFault.sentences(self) -> List<Text> {
  match self {
    :rule_loop(steps) => steps.map(step_sentence)
    :dispute(Dispute { part, first, second, owners }) => [
      "{first.asker.name} wants {part.label()} {first.alternate}, and {second.asker.name} wants it {second.alternate}, for {in_words(owners)}.",
    ]
    :drawing(Drawing { owner, part, alternate, askers }) => {
      verb = if askers.size == 1 { "needs" } else { "need" }
      ["{owner.name} has no “{alternate}” {part.label()}, which {in_words(askers)} {verb}."]
    }
  }
}

pub fn in_words(items: [Named]) -> Text {
  names = items.map(item => item.name)
  if names.size < 2 { return names.join("") }
  "{names[..names.size - 1].join(", ")} and {names[names.size - 1]}"
}
