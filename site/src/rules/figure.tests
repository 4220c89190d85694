import ./item { Rule }
import ./rulebook { RuleId }
import ./samples { pieces_of, sample }

fn ruled(item: Item, relation: Relation, other: Part, facings: [Facing] = Facing.all) -> Item {
  Item { ..item, rules: [Rule { part: item.layers[0].part, relation, others: [other], facings }] }
}

fn stack_of(items: [Item], facing: Facing, rulebook: Rulebook = Rulebook {}) -> Stack {
  pieces = pieces_of(items)
  Figure { skin: :sand, pieces, rulings: rulebook.rulings(pieces) }.stack(facing)
}

fn parts_of(layers: [Fitted]) -> List<Part> { layers.map(layer => layer.part) }

fn body() -> Item { sample("BODY", :top, [:left_arm, :right_arm, :torso]) }

fn furs() -> Item {
  ruled(sample("FURS", :cloak, [:cloak]), :over, :pack, [:back])
}

fn quiver() -> Item { ruled(sample("QUIV", :back, [:pack]), :over, :cloak) }

test "the far arm goes behind the body in profile" {
  expect parts_of(stack_of([body()], :right).layers) == [:left_arm, :torso, :right_arm]
  expect parts_of(stack_of([body()], :left).layers) == [:right_arm, :torso, :left_arm]
}

test "a rule puts one item's layer between another's, in its own facings" {
  cape = ruled(sample("CAPE", :cloak, [:drape]), :under, :right_arm, [:front])
  expect parts_of(stack_of([body(), cape], :front).layers)
    == [:torso, :left_arm, :drape, :right_arm]
  expect parts_of(stack_of([body(), cape], :back).layers) == [:torso, :left_arm, :right_arm, :drape]
}

test "rules that contradict are named, and just their layers are marked" {
  stack = stack_of([body(), furs(), quiver()], :back)
  expect stack.loops.size == 1
  expect stack.loops[0].map(step => "{step.ruling.author} {step.other.name}")
    == ["FURS pack", "QUIV cloak"]
  expect parts_of(stack.layers.filter(layer => layer.is_in_loop)) == [:cloak, :pack]
  expect stack_of([body(), furs(), quiver()], :front).loops.is_empty()
}

test "switching one rule off lets the other hold" {
  var rulebook = Rulebook {}
  rulebook.switch(RuleId { owner: "QUIV", rule: quiver().rules[0] }, false)
  stack = stack_of([furs(), quiver()], :back, rulebook)
  expect stack.loops.is_empty() and parts_of(stack.layers) == [:pack, :cloak]
}

test "a hidden layer is out of the stack, and out of any contradiction" {
  cover = Item { ..sample("TARP", :neck, []), hides: [:pack] }
  stack = stack_of([furs(), quiver(), cover], :back)
  expect stack.loops.is_empty()
  expect parts_of(stack.layers) == [:cloak] and parts_of(stack.hidden) == [:pack]
}
