// Looks for an outfit in which some given rules are part of a loop. That's as hard as any puzzle in
// general, so it's done in short attempts. Each makes one choice after another, until it has the
// outfit or sees that there's no hope. It then works out which of its choices were to blame, and no
// later attempt makes all of those again.
import ../item { Item }
import ../layers/fitting { is_in_sight }
import ../rig { Part, Slot }
import ./pool { can_meet, do_clash }
import ./tangle { Tangle }

// To follow a strand is to make it a step of the loop, which takes wearing its owner.
type Choice = wear(item: Size) | follow(strand: Size)

// `strands` are the first steps of the loop, each starting at the part where the last one ended.
// No such loop goes with all of the choices in any one of `dead_ends`. A strand costs more for each
// of those that it's in, so that the attempts don't all try the same way.
pub type Hunt {
  strands: List<Size>,
  dead_ends: List<List<Choice>>,
  extra_costs: Map<Size, Int> = Map(),
}

pub fn Hunt.new(strands: List<Size>) -> Hunt { Hunt { strands, dead_ends: [] } }

// `found` has the items to wear, by their places in the tangle.
pub type Attempt = found(List<Size>) | impossible | undecided

pub fn Hunt.attempt(edit self, tangle: Tangle) -> Attempt {
  var choices = List<Choice>()
  loop {
    position = @position_after(choices, tangle)
    match position.outlook(tangle) {
      :met => return :found(position.worn)
      :wants(choice) => choices.push(choice)
      :hopeless => break
    }
  }

  for at in reverse 0..choices.size {
    choice = choices.remove(at)
    if @position_after(choices, tangle).outlook(tangle) is not :hopeless {
      choices.insert(at, choice)
    }
  }

  if choices.is_empty() { return :impossible }
  for choice in choices {
    if choice is :follow(strand) { @extra_costs.get_or_insert(strand, 0) += 1 }
  }

  @dead_ends.push(choices)
  :undecided
}

// What some choices come to. The lists of Bools say which items and strands are, or could yet be,
// chosen. `is_stuck` means that the choices include a dead end.
data Position {
  worn: List<Size>,
  followed: List<Size>,
  may_wear: List<Bool>,
  may_follow: List<Bool>,
  is_stuck: Bool,
  costs: List<Int>,
}

fn Hunt.position_after(self, choices: [Choice], tangle: Tangle) -> Position {
  var worn: List<Size> = [0], followed = List<Size>()
  for choice in @strands.map(strand => Choice.follow(strand)) + choices {
    item = match choice {
      :wear(item) => item
      :follow(strand) => {
        followed.push(strand)
        tangle.strands[strand].owner
      }
    }

    if not worn.has(item) { worn.push(item) }
  }

  slots = worn[1..].map(item => tangle.items[item].slot)
  is_free = Slot.all.map(slot => slots.all(taken => not do_clash(slot, taken)))
  var may_wear = tangle.items.map(item => is_free[Int(item.slot)])
  for item in worn {
    may_wear[item] = true
    for other in tangle.never_with[item] { may_wear[other] = false }
  }

  // A loop passes each of its parts just once.
  var may_follow = List.filled(tangle.strands.size, true)
  for taken in followed {
    strand = tangle.strands[taken]
    for other in tangle.knots[Int(strand.lower)].ups { may_follow[other] = other == taken }
    for other in tangle.knots[Int(strand.upper)].downs { may_follow[other] = other == taken }
  }

  var is_stuck = false
  for dead_end in @dead_ends {
    if dead_end.count(choice => not is_made(choice, worn, followed)) > 1 { continue }
    match dead_end.first_where(choice => not is_made(choice, worn, followed)) {
      none => is_stuck = true
      some(:wear(item)) => may_wear[item] = false
      some(:follow(strand)) => may_follow[strand] = false
    }
  }

  var costs = List.filled(tangle.strands.size, 1)
  for strand, count in @extra_costs { costs[strand] += count }
  Position { worn, followed, may_wear, may_follow, is_stuck, costs }
}

fn is_made(choice: Choice, worn: [Size], followed: [Size]) -> Bool {
  match choice {
    :wear(item) => worn.has(item)
    :follow(strand) => followed.has(strand)
  }
}

// Something is only `hopeless` if no further choices could bring it about.
type Outlook = met | wants(Choice) | hopeless

fn Position.outlook(self, tangle: Tangle) -> Outlook {
  if @is_stuck { return :hopeless }
  sights = Part.all.map(part => @outlook_for(part, tangle))
  steps = @followed.map(strand => tangle.strands[strand])
  start = steps[0].lower
  ways_up = @ways_from(start, :up, sights, tangle)
  ways_down = @ways_from(start, :down, sights, tangle)
  if steps.any(step => ways_up[Int(step.lower)] is none or ways_down[Int(step.upper)] is none) {
    return :hopeless
  }

  end = steps[steps.size - 1].upper
  if end != start and ways_down[Int(end)] is some(strand) { return :wants(:follow(strand)) }
  steps.map(step => sights[Int(step.lower)]).first_where(sight => sight is not :met) else :met
}

type Heading = up | down

// For each part that open strands lead to, the last strand of a cheapest way there.
fn Position.ways_from(
  self,
  start: Part,
  heading: Heading,
  sights: [Outlook],
  tangle: Tangle,
) -> List<Size?> {
  var ways: List<Size?> = Part.all.map(_ => none)
  var distances = Part.all.map(_ => 0)
  var waiting: List<Part> = [start]
  while waiting.min_by(it => distances[Int(it)]) is some(found) {
    part = copy found
    waiting.retain(it => it != part)
    knot = tangle.knots[Int(part)]
    for number in if heading == :up { knot.ups[..] } else { knot.downs[..] } {
      strand = tangle.strands[number]
      next = if heading == :up { strand.upper } else { strand.lower }
      if sights[Int(next)] is :hopeless { continue }
      if not @may_follow[number] or not @may_wear[strand.owner] { continue }
      distance = distances[Int(part)] + @costs[number]
      if ways[Int(next)] is none {
        waiting.push(next)
      } else if distance >= distances[Int(next)] {
        continue
      }

      ways[Int(next)] = number
      distances[Int(next)] = distance
    }
  }

  ways
}

// Whether some layer of the part is in sight, or else what to wear next to that end. A layer that's
// out of sight and isn't hidden can come back if one more item asks for an alternate, and if any
// number of them would do that, then one would.
fn Position.outlook_for(self, part: Part, tangle: Tangle) -> Outlook {
  knot = tangle.knots[Int(part)]
  if knot.suppliers.any(
    ((owner, layer)) => @worn.has(owner)
      and is_in_sight(layer, @others_than(owner, tangle), tangle.facing)
  ) {
    return :met
  }

  for (owner, layer) in knot.suppliers {
    if not @may_wear[owner] { continue }
    others = @others_than(owner, tangle)
    if is_in_sight(layer, others, tangle.facing) { return :wants(:wear(owner)) }
    if others.any(other => other.hides.has(part)) { continue }
    asker = knot.askers.first_where(
      asker => @may_wear[asker]
        and can_meet(tangle.items[owner], tangle.items[asker])
        and is_in_sight(layer, copy others + [tangle.items[asker]], tangle.facing)
    ) else continue
    return :wants(:wear(if @worn.has(owner) { asker } else { owner }))
  }

  :hopeless
}

fn Position.others_than(self, owner: Size, tangle: Tangle) -> List<Frozen<Item>> {
  @worn.filter(item => item != owner).map(item => tangle.items[item])
}
