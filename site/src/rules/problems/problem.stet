// What an outfit's problems and the wardrobe's have in common.
import json { Json }
import ../item { Item }
import ../rig { Part }
import ../tag { Tag }
import ./wording { in_words }

pub table ProblemKind | title: Str {
  rule_loop           | "Contradictory order"
  dispute             | "Contradictory swaps"
  gap                 | "Missing alternate"
}

// All that a problem has to say of an item.
pub data Named { tag: Tag, name: Text }
pub Named is Json

pub fn named(item: Frozen<Item>) -> Named { Named { tag: item.tag, name: item.name } }

pub fn names_of(items: [Named]) -> List<Text> { items.map(item => item.name) }

// An alternate that has yet to be drawn.
pub data Gap { owner: Named, part: Part, alternate: Text }

pub fn Gap.sentence(self, askers: [Text]) -> Text {
  verb = if askers.size == 1 { "needs" } else { "need" }
  "{@owner.name} has no “{@alternate}” {@part.label()}, which {in_words(askers)} {verb}."
}
