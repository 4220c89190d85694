import random
import ../item { Rule }
import ../samples { pieces_of, sample }
import ../tag { Tag }
import ./rulebook { RuleId }

fn ruled(item: Item, relation: Relation, other: Part, facings: [Facing] = Facing.all) -> Item {
  Item { ..item, rules: [Rule { part: item.layers[0].part, relation, others: [other], facings }] }
}

fn stack_of(items: [Item], facing: Facing, rulebook: Rulebook = Rulebook {}) -> Stack {
  pieces = pieces_of(items)
  Figure { skin: :sand, pieces, rulings: rulebook.rulings(pieces) }.stack(facing)
}

fn parts_of(layers: [Fitted]) -> List<Part> { layers.map(layer => layer.part) }

fn body() -> Item { sample("BODY", :top, [:left_arm, :right_arm, :torso]) }

fn furs() -> Item {
  ruled(sample("FURS", :cloak, [:cloak]), :over, :pack, [:back])
}

fn quiver() -> Item { ruled(sample("QUIV", :back, [:pack]), :over, :cloak) }

test "the far arm goes behind the body in profile" {
  expect parts_of(stack_of([body()], :right).layers) == [:left_arm, :torso, :right_arm]
  expect parts_of(stack_of([body()], :left).layers) == [:right_arm, :torso, :left_arm]
}

test "an item's layers of one depth go in the order that it names them" {
  for arms in [[Part.left_arm, :right_arm], [:right_arm, :left_arm]] {
    expect parts_of(stack_of([sample("BODY", :top, arms)], :front).layers) == arms
  }
}

test "a rule puts one item's layer between another's, in its own facings" {
  cape = ruled(sample("CAPE", :cloak, [:drape]), :under, :right_arm, [:front])
  expect parts_of(stack_of([body(), cape], :front).layers)
    == [:torso, :left_arm, :drape, :right_arm]
  expect parts_of(stack_of([body(), cape], :back).layers) == [:torso, :left_arm, :right_arm, :drape]
}

test "rules that contradict are named, and just their layers are marked" {
  stack = stack_of([body(), furs(), quiver()], :back)
  expect stack.loops.size == 1
  expect stack.loops[0].map(step => "{step.ruling.author} {step.other.name}")
    == ["FURS pack", "QUIV cloak"]
  expect parts_of(stack.layers.filter(layer => layer.is_in_loop)) == [:cloak, :pack]
  expect stack_of([body(), furs(), quiver()], :front).loops.is_empty()
}

test "a contradiction marks every layer of its parts, whichever item they belong to" {
  stack = stack_of([body(), furs(), quiver(), sample("SACK", :waist, [:pack, :belt])], :back)
  expect stack.layers.filter(layer => layer.is_in_loop).map(layer => layer.id())
    == ["FURS.cloak", "QUIV.pack", "SACK.pack"]
}

test "switching one rule off lets the other hold" {
  var rulebook = Rulebook {}
  rulebook.switch(RuleId { owner: "QUIV", rule: quiver().rules[0] }, false)
  stack = stack_of([furs(), quiver()], :back, rulebook)
  expect stack.loops.is_empty() and parts_of(stack.layers) == [:pack, :cloak]
}

test "a hidden layer is out of the stack, and out of any contradiction" {
  cover = Item { ..sample("TARP", :neck, []), hides: [:pack] }
  stack = stack_of([furs(), quiver(), cover], :back)
  expect stack.loops.is_empty()
  expect parts_of(stack.layers) == [:cloak] and parts_of(stack.hidden) == [:pack]
}

// With so few items and parts, rules often bear on each other. The two arms have the same depth.
const few_tags: List<Tag> = ["AAAA", "BBBB", "BODY"]
const few_parts: List<Part> = [:legs, :shirt, :left_arm, :right_arm, :mantle, :head, :hat]

fn random_figure(edit dice: random.Rng) -> Figure {
  var parts = few_tags.map(_ => List<Part>())
  for _ in 0..6 {
    (owner, part) = (dice.below(parts.size), few_parts[dice.below(few_parts.size)])
    if not parts[owner].has(part) { parts[owner].push(part) }
  }

  var rulebook = Rulebook {}
  worn = parts.flat_map(own => own)
  for _ in 0..=dice.below(4) {
    (part, other) = (worn[dice.below(worn.size)], worn[dice.below(worn.size)])
    if part == other { continue }
    rulebook.add(Rule { part, relation: :under, others: [other], facings: Facing.all })
  }

  pieces = pieces_of(List.filled_by(parts.size, at => sample(few_tags[at], :top, parts[at])))
  Figure { skin: :sand, pieces, rulings: rulebook.rulings(pieces) }
}

// Tries every order of `usual`, and returns those that keep each rule that isn't in a loop.
fn allowed_orders(usual: [Fitted], rulings: [Ruling]) -> List<List<Int>> {
  var demanded = List<(Int, Int)>()
  for under, lower in usual {
    for over, upper in usual {
      if rulings.any(it => it.id.rule.part == lower.part and it.id.rule.others == [upper.part]) {
        demanded.push((under, over))
      }
    }
  }

  var reaches = Set.of(demanded)
  for via in 0..usual.size {
    for from in 0..usual.size {
      for to in 0..usual.size {
        if reaches.has((from, via)) and reaches.has((via, to)) { reaches.add((from, to)) }
      }
    }
  }

  demanded.retain(((under, over)) => not reaches.has((over, under)))
  all_orders(usual.size)
    .filter(order => demanded.all(((under, over)) => comes_first(order, under, over)))
}

fn all_orders(count: Int) -> List<List<Int>> {
  if count == 0 { return [[]] }
  all_orders(count - 1)
    .flat_map(order => List.filled_by(count, at => order[..at] + [count - 1] + order[at..]))
}

fn comes_first(order: [Int], first: Int, second: Int) -> Bool {
  order.first_where(layer => layer == first or layer == second) == first
}

test "a stack is the best of all the orders that the rules allow" (seed: u64, facing: Facing) {
  var dice = random.new(seed)
  for _ in 0..10 {
    figure = random_figure(edit dice)
    fitted = fit_layers(figure.pieces, facing)
    body_first = fitted.filter(it => it.tag == "BODY") + fitted.filter(it => it.tag != "BODY")
    usual = body_first.sorted_by(layer => layer.part.usual_depth(facing))
    var orders = allowed_orders(usual, figure.rulings)

    // From the front, each layer stays over each of its own item's that any order lets it.
    for over in reverse 0..usual.size {
      for under in 0..over {
        if usual[under].tag != usual[over].tag { continue }
        keeping = orders.filter(order => comes_first(order, under, over))
        if not keeping.is_empty() { orders = keeping }
      }
    }

    // Beyond that, a layer is only lifted as far as it has to go.
    best = orders.min() else panic("rules with no loop allow some order")
    expect figure.stack(facing).layers.map(layer => layer.id()) == best.map(at => usual[at].id())
  }
}

test "where only one of two items can keep its order, it's the one with the nearest layer" {
  hood = ruled(sample("HOOD", :head, [:mantle, :hat]), :over, :collar)
  scarf = ruled(sample("SCRF", :neck, [:pendant, :collar]), :over, :hat)
  for items in [[hood, scarf], [scarf, hood]] {
    stack = stack_of(items, :front)
    expect stack.loops.is_empty() and parts_of(stack.layers) == [:collar, :mantle, :hat, :pendant]
  }
}
