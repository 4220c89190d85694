// A dressed figure, and the stack of layers that draws it from each direction.
import ./dyes { Skin }
import ./fitting { Fitted, Piece, fit_layers }
import ./item { Item, Relation }
import ./links { demands, links_between }
import ./loops { Link }
import ./ordering { Ordering, arrange }
import ./outfit { Outfit, Worn }
import ./rig { Facing, Part, Slot }
import ./rulebook { Rulebook, Ruling }
import ./wardrobe { Wardrobe }

pub data Figure { skin: Skin, pieces: List<Piece>, rulings: List<Ruling> }

// What one rule says of two parts, as a step in a loop.
pub data Step { ruling: Ruling, part: Part, relation: Relation, other: Part }

// `layers` runs from back to front.
pub data Stack {
  facing: Facing,
  layers: List<Fitted>,
  hidden: List<Fitted>,
  loops: List<List<Step>>,
}

pub fn dress(body: Frozen<Item>, outfit: Outfit, wardrobe: Wardrobe, rulebook: Rulebook) -> Figure {
  pieces = worn_pieces(outfit, wardrobe) + [Piece { item: body, dye: body.dye }]
  Figure { skin: outfit.skin, pieces, rulings: rulebook.rulings(pieces) }
}

fn worn_pieces(outfit: Outfit, wardrobe: Wardrobe) -> List<Piece> {
  Slot.all.filter_map(slot => piece_in(slot, outfit, wardrobe))
}

fn piece_in(slot: Slot, outfit: Outfit, wardrobe: Wardrobe) -> Piece? {
  if outfit.is_stowed(slot) { return none }
  worn = try outfit.worn.get(slot)
  Piece { item: try wardrobe.items.get(worn.tag), dye: worn.dye }
}

// Taking an item off leaves the figure as if it had never been worn.
pub proof fn taking_off_restores(start: Outfit, slot: Slot, worn: Worn, wardrobe: Wardrobe) {
  require not start.worn.has(slot)

  spec after = tried_on(start, slot, worn)
  claim after == start and identical(worn_pieces(after, wardrobe), worn_pieces(start, wardrobe))

  proof maps_go_by_entries()
}

fn tried_on(take outfit: Outfit, slot: Slot, worn: Worn) -> Outfit {
  outfit.put_on(slot, worn)
  outfit.take_off(slot)
  outfit
}

pub fn Figure.stack(self, facing: Facing) -> Stack {
  claim breaks_no_rule_silently(result.layers, @rulings, facing)

  fitted = fit_layers(@pieces, facing).sorted_by(layer => layer.part.usual_depth(facing))
  shown = fitted.filter(layer => layer.fit is not :hidden(_))
  parts = shown.map(layer => layer.part)
  links = links_between(parts, @rulings, facing)
  Ordering { order, loops: found } = arrange(shown.map(layer => layer.tag), links)
  layers = order.map(at => Fitted { ..shown[at], is_in_loop: is_caught(at, found) })
  prove every later in 0..layers.size {
    every earlier in 0..=later {
      every rule, ruling in @rulings {
        if demands(ruling, facing, layers[later].part, layers[earlier].part) {
          links.has(Link { under: order[later], over: order[earlier], rule })
        }
      }
    }
  }

  Stack {
    facing,
    layers,
    hidden: fitted.filter(layer => layer.fit is :hidden(_)),
    loops: found.map(chain => steps_of(chain, parts, @rulings)),
  }
}

// If a rule wants two layers the other way round, then both are marked as being in a loop.
spec fn breaks_no_rule_silently(layers: [Fitted], rulings: [Ruling], facing: Facing) -> Bool {
  every later in 0..layers.size {
    every earlier in 0..=later {
      every ruling in rulings {
        if demands(ruling, facing, layers[later].part, layers[earlier].part) {
          layers[later].is_in_loop and layers[earlier].is_in_loop
        }
      }
    }
  }
}

fn is_caught(layer: Size, found: [List<Link>]) -> Bool {
  found.any(chain => chain.any(link => link.under == layer or link.over == layer))
}

pub fn Figure.stacks(self) -> List<Stack> { Facing.all.map(facing => @stack(facing)) }

fn steps_of(found: [Link], parts: [Part], rulings: [Ruling]) -> List<Step> {
  found.reversed().map(link => {
    ruling = rulings[link.rule]
    rule = ruling.id.rule
    other = parts[if rule.relation == :over { link.under } else { link.over }]
    Step { ruling, part: rule.part, relation: rule.relation, other }
  })
}
