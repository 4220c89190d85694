import ../rig { Facing, Slot }
import ../samples { layering, sample }
import ../tag { Tag }
import ./small_worlds { random_world, world_of }
import ./tangle { Line, line_of, tangle_in }

// Returns how the hunt ended, and how many attempts that took.
fn hunt_for(strand: Size, tangle: Tangle) -> (Attempt, Int) {
  var hunt = Hunt([strand]), attempts = 0
  loop {
    attempts += 1
    attempt = hunt.attempt(tangle)
    if attempt is not :undecided { return (attempt, attempts) }
  }
}

test "a hunt succeeds just for the lines that some outfit's card has" {
  world = random_world(u64(each(0..2000)))
  var shown = Set<(Line, Facing)>()
  for stack in world.outfits().flat_map(outfit => world.stacks(outfit)) {
    for steps in stack.loops {
      shown.extend(steps.map(step => (line_of(step), stack.facing)))
    }
  }

  var found = Set<(Line, Facing)>()
  for facing in Facing.all {
    tangle = tangle_in(world, facing)
    for line, strand in tangle.strand_of {
      if hunt_for(strand, tangle).0 is :found(_) { found.add((line, facing)) }
    }
  }

  expect found.same_as(shown)
}

test "many ways that each fail for a reason of their own don't multiply" {
  // Each way from the torso to the hat takes two items of one slot.
  var items: List<Item> = [
    Item { ..sample("HATS", :head, [:hat]), rules: [layering(:torso, :hat)] },
  ]
  middles = Part.all.filter(part => part is not :torso | :hat)
  for at, slot in Slot.all.filter(slot => slot != :head) {
    for half, rule in [layering(middles[at], :torso), layering(:hat, middles[at])] {
      tag = Tag.of("XA{Char('A' + u8(at))}{Char('A' + u8(half))}")
        else panic("that's four capitals")
      items.push(Item { ..sample(tag, slot, [middles[at]]), rules: [rule] })
    }
  }

  tangle = tangle_in(world_of(items), :front)
  for strand in 0..tangle.strands.size {
    (attempt, attempts) = hunt_for(strand, tangle)
    expect attempt is :impossible and attempts <= 15
  }
}
