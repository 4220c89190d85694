import ../item { Rule }
import ../rig { Part }
import ../samples { hair_swapper, hood, long_hair, pieces_of, sample }
import ./wording { with_facings }

fn problems_of(items: [Item], rulebook: Rulebook = Rulebook {}) -> List<Text> {
  pieces = pieces_of(items)
  find_problems(Figure { skin: :sand, pieces, rulings: rulebook.rulings(pieces) }.stacks())
    .map(it => "{it.kind().title}: {with_facings(it.sentences(), it.facings)}")
}

test "a figure with nothing on has no problems" { expect problems_of([]).is_empty() }

test "a contradiction at the back is listed ahead of a gap that was found before it" {
  var rulebook = Rulebook {}
  rulebook.add(Rule { part: :cloak, relation: :over, others: [:pack], facings: Facing.all })
  rulebook.add(Rule { part: :cloak, relation: :under, others: [:pack], facings: [:back] })
  items = [long_hair(), hood(), sample("CAPE", :cloak, [:cloak, :pack])]
  expect problems_of(items, rulebook) == [
    "Contradictory order: Your rule puts cloak over pack. Your rule puts cloak under pack. (back)",
    "Missing alternate: LONG has no “tucked” back hair, which HOOD needs. (right, back, left)",
  ]
}

test "a dispute names every item that asks, even two that agree" {
  askers = [
    hood(),
    hair_swapper("RUFF", :neck, "pinned"),
    hair_swapper("CAPE", :cloak, "tucked"),
  ]
  expect problems_of([long_hair()] + askers) == [
    "Contradictory swaps: HOOD wants “LONG: back hair” tucked. RUFF wants “LONG: back hair” pinned. CAPE wants “LONG: back hair” tucked. (all directions)",
  ]
}

test "a loop is listed once, though it's come upon at another rule from one direction" {
  var rulebook = Rulebook {}
  rulebook.add(Rule { part: :belt, relation: :over, others: [:vest], facings: [:back] })
  for (part, other) in [(Part.vest, Part.belt), (:belt, :pack), (:pack, :vest)] {
    rulebook.add(Rule { part, relation: :over, others: [other], facings: Facing.all })
  }

  expect problems_of([sample("GEAR", :armor, [:vest, :belt, :pack])], rulebook) == [
    "Contradictory order: Your rule puts vest over belt. Your rule puts belt over pack. Your rule puts pack over vest. (all directions)",
    "Contradictory order: Your rule puts belt over vest. Your rule puts vest over belt. (back)",
  ]
}
