import ../samples { layering, sample }
import ./small_worlds { World, world_of }

pub fn tangle_in(world: World, facing: Facing) -> Tangle {
  Tangle(Pool(world.body, world.wardrobe), world.rulebook, facing)
}

fn owners(tangle: Tangle) -> List<Text> {
  tangle.strand_of.keys().map(line => line.owner else "you")
}

fn quiver(tag: Tag) -> Item {
  Item {
    ..sample(tag, :back, [:pack]),
    rules: [Rule { ..layering(:pack, :cloak), facings: [:back] }],
  }
}

fn furs() -> Item {
  Item {
    ..sample("FURS", :cloak, [:cloak]),
    rules: [layering(:cloak, :pack), layering(:cloak, :torso)],
  }
}

test "only the rules that have a way back are in a tangle" {
  world = world_of([furs(), quiver("QUIV")])
  expect owners(tangle_in(world, :back)) == ["FURS", "QUIV"]
  expect owners(tangle_in(world, :front)).is_empty()
  expect owners(tangle_in(world_of([furs(), Item { ..quiver("QUIV"), layers: [] }]), :back))
    .is_empty()
}

test "one item stands for those that differ from it only away from the loops" {
  strapped = Item {
    ..quiver("XSTR"),
    layers: sample("XSTR", :back, [:pack, :strap]).layers,
    hides: [:ears],
  }

  winged = Item { ..quiver("XWNG"), hides: [:cloak] }
  tangle = tangle_in(world_of([furs(), quiver("QUIV"), strapped, winged]), :back)
  expect tangle.items.map(item => item.name) == ["BODY", "FURS", "QUIV", "XWNG"]
  expect owners(tangle) == ["FURS", "QUIV", "XSTR", "XWNG"] and tangle.strands.size == 3
}

test "items stand for each other only if they pair with the same ones of those that bear on loops" {
  items = [
    Item { ..furs(), never_with: ["XONE"] },
    sample("SHOE", :feet, [:shoes]),
    quiver("QUIV"),
    quiver("XONE"),
    Item { ..quiver("XSHO"), never_with: ["SHOE"] },
    Item { ..quiver("XTWO"), never_with: ["FURS"] },
  ]
  tangle = tangle_in(world_of(items), :back)
  expect tangle.items.map(item => item.name) == ["BODY", "SHOE", "FURS", "QUIV", "XONE"]
  expect tangle.never_with == [[], [], [4], [], [2]]
}
