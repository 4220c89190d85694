import ../outfit { Outfit }
import ../problems/wording { facings_in_words }
import ../samples { hair_swapper, hood, long_hair, sample, sample_art }
import ./small_worlds { World, random_world, with_one_off, world_of }

fn rows_in(world: World) -> List<WardrobeProblem> {
  pool = Pool(world.body, world.wardrobe)
  var problems = List<WardrobeProblem>()
  for part in Part.all {
    for at in 0..pool.askers(part).size { problems += find_disputes(part, at, pool) }
  }

  problems + pool.items.flat_map(owner => find_drawings(owner, pool))
}

fn rows_for(items: [Item]) -> List<Text> {
  rows_in(world_of(items)).map(problem => {
    tags = problem.sample.outfit.listed().map(worn => worn.tag).join("+")
    "{problem.fault.sentences().join(" ")} {facings_in_words(problem.facings)}: {tags}"
  })
}

test "a drawing has one row, with every item that needs it and the directions that it lacks" {
  helm = Item { ..hair_swapper("HELM", :head, "tucked"), hides: [:back_hair] }
  expect rows_for([hair_swapper("SNUD", :neck, "tucked"), helm, long_hair(), hood()])
    == ["LONG has no “tucked” back hair, which HOOD and SNUD need. right, back, left: LONG+HOOD"]
}

test "an item that's stowed needs nothing, and asks for nothing" {
  var lamp = sample("LAMP", :both_hands, [:carried])
  var sword = sample("SWRD", :right_hand, [:right_prop])
  lamp.swaps[:right_prop] = "lit"
  sword.swaps[:carried] = "cut"
  expect rows_for([lamp, sword]).is_empty()
  expect rows_for([Item { ..lamp, slot: :left_hand }, sword]).size == 2
}

test "a dispute is found where only a third item's alternate has any art" {
  var hair = sample("HAIR", :hair, [])
  hair.layers.push(Layer { part: :back_hair, plain: sample_art("", []) })
  hair.layers[0].alternates["lit"] = sample_art("lit", [:back])
  items = [hair, hood(), hair_swapper("RUFF", :neck, "pinned")]
  expect rows_for(items).is_empty()
  expect rows_for(items + [hair_swapper("LAMP", :back, "lit")])[0]
    == "HOOD wants back hair tucked, and RUFF wants it pinned, for HAIR. back: HAIR+HOOD+RUFF+LAMP"
}

// `row` tells one row from another, and `item` is one that the row has to name.
data Sighting { row: Text, item: Text, facing: Facing }

fn sightings(world: World, outfit: Outfit) -> List<Sighting> {
  var found = List<Sighting>()
  for stack in world.stacks(outfit) {
    for layer in stack.layers {
      if layer.fit is :missing(request) {
        row = "{layer.tag} {layer.part.name} {request.alternate}"
        found.push(Sighting { row, item: request.asker, facing: stack.facing })
      }

      :disputed(requests) = layer.fit else continue
      for a in requests {
        for b in requests {
          if a.asker >= b.asker or a.alternate == b.alternate { continue }
          row = "{layer.part.name} {a.asker} {a.alternate}, {b.asker} {b.alternate}"
          found.push(Sighting { row, item: layer.tag, facing: stack.facing })
        }
      }
    }
  }

  found
}

fn row_and_items(problem: WardrobeProblem) -> (Text, List<Named>) {
  match problem.fault {
    :rule_loop(_) => panic("loops are found elsewhere")
    :gap(it, askers) => ("{it.owner.tag} {it.part.name} {it.alternate}", askers)
    :dispute(it) => {
      wishes = [it.first, it.second].map(wish => "{wish.asker.tag} {wish.alternate}")
      ("{it.part.name} {wishes.sorted().join(", ")}", it.owners)
    }
  }
}

test "the rows are just what trying every outfit finds" {
  world = random_world(u64(each(0..2000)))
  seen = world.outfits().flat_map(outfit => sightings(world, outfit))
  problems = rows_in(world)
  expect problems.map(problem => row_and_items(problem).0).sorted()
    == Set.of(seen.map(it => it.row)).keys().sorted()
  for problem in problems {
    (row, items) = row_and_items(problem)
    own = seen.filter(it => it.row == row)
    expect items.map(it => it.name).sorted() == Set.of(own.map(it => it.item)).keys().sorted()
    expect problem.facings == Facing.all.filter(facing => own.any(it => it.facing == facing))

    outfit = problem.sample.outfit
    expect world.is_on_the_racks(outfit)
    expect sightings(world, outfit).any(it => it.row == row and it.facing == problem.sample.facing)
    for rest in with_one_off(outfit) { expect sightings(world, rest).all(it => it.row != row) }
  }
}
