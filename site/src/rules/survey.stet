// Checks the whole wardrobe, by trying each item alone and with each other item.
import ./figure { dress }
import ./findings { Problem, find_problems }
import ./item { Item }
import ./outfit { Outfit, Worn }
import ./rulebook { Rulebook }
import ./wardrobe { Wardrobe }

// A problem, and the first outfit that showed it.
pub data Misfit { problem: Problem, outfit: Outfit, names: List<Text> }

pub fn survey_wardrobe(body: Frozen<Item>, wardrobe: Wardrobe, rulebook: Rulebook) -> List<Misfit> {
  var misfits = List<Misfit>()
  for items in trials(wardrobe) {
    outfit = Outfit {
      worn: Map.of(items, item => (item.slot, Worn { tag: item.tag, dye: item.dye })),
    }

    for problem in find_problems(dress(body, outfit, wardrobe, rulebook).stacks()) {
      is_known = misfits.any(
        known => known.problem.facings == problem.facings
          and known.problem.trouble.is_same_as(problem.trouble)
      )
      if is_known { continue }
      misfits.push(Misfit { problem, outfit, names: items.map(item => item.name) })
    }
  }

  misfits.sorted_by(misfit => not misfit.problem.is_contradiction())
}

fn trials(wardrobe: Wardrobe) -> List<List<Frozen<Item>>> {
  items = wardrobe.items.values().filter(item => not item.is_retired)
  var groups: List<List<Frozen<Item>>> = items.map(item => [item])
  for at, first in items {
    for second in items[at + 1..] {
      if first.slot != second.slot { groups.push([first, second]) }
    }
  }

  groups
}
