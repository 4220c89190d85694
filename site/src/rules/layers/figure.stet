// A dressed figure, and the stack of layers that draws it from each direction.
import ../dyes { Skin }
import ../item { Item, Layer, Relation }
import ../outfit { Outfit, Worn }
import ../rig { Facing, Part, Slot }
import ../tag { Tag, body_tag }
import ../wardrobe { Wardrobe }
import ./fitting { Fitted, Piece, fit_layers }
import ./links { demands, is_demanded, links_between }
import ./loops { Link, cuts_off, has_no_way_back, is_loop, is_named }
import ./ordering { Ordering, arrange, is_behind, keeps }
import ./rulebook { Rulebook, Ruling }
import ./spot { has_every_layer, is_fitted_from, listed_parts, name_of, spot_of }
import ./stacking {
  Scene, are_among, breaks_no_rule_silently, buries_an_item, is_mentioned, is_quoted, is_taken_in,
  scene_of,
}

part proofs/figure
part proofs/taking_off

pub data Figure { skin: Skin, pieces: List<Piece>, rulings: List<Ruling> }

// What one rule says of two parts, as a step in a loop.
pub data Step { ruling: Ruling, part: Part, relation: Relation, other: Part }

pub spec fn Step.lower(self) -> Part {
  if @relation == :over { @other } else { @part }
}

pub spec fn Step.upper(self) -> Part {
  if @relation == :over { @part } else { @other }
}

// `layers` runs from back to front.
pub data Stack {
  facing: Facing,
  layers: List<Fitted>,
  hidden: List<Fitted>,
  loops: List<List<Step>>,
}

pub fn dress(body: Frozen<Item>, outfit: Outfit, wardrobe: Wardrobe, rulebook: Rulebook) -> Figure {
  spec bare = Piece { item: body, dye: body.dye }
  claim result.skin == outfit.skin and rulebook.gives(result.rulings, result.pieces)
  claim identical(result.rulings, rulebook.rulings(result.pieces))

  // The figure has the body and all that's worn and isn't stowed, and nothing else.
  claim identical(result.pieces, worn_pieces(outfit, wardrobe) + [bare])
  claim result.pieces.size == 1 + Slot.all.count(slot => is_filled(slot, outfit, wardrobe))
  claim every piece in result.pieces {
    identical(piece, bare) or any slot: Slot { is_worn_in(slot, piece, outfit, wardrobe) }
  }

  claim every slot, worn in outfit.worn {
    if wardrobe.items.has(worn.tag) and not is_put_away(slot, outfit) {
      any piece in result.pieces { is_worn_in(slot, piece, outfit, wardrobe) }
    }
  }

  pieces = worn_pieces(outfit, wardrobe) + [Piece { item: body, dye: body.dye }]
  Figure { skin: outfit.skin, pieces, rulings: rulebook.rulings(pieces) }
}

spec fn is_put_away(slot: Slot, outfit: Outfit) -> Bool {
  outfit.worn.has(:both_hands) and (slot == :left_hand or slot == :right_hand)
}

spec fn is_filled(slot: Slot, outfit: Outfit, wardrobe: Wardrobe) -> Bool {
  not is_put_away(slot, outfit)
    and outfit.worn.get(slot) is some(worn)
    and wardrobe.items.has(worn.tag)
}

spec fn is_worn_in(slot: Slot, piece: Piece, outfit: Outfit, wardrobe: Wardrobe) -> Bool {
  not is_put_away(slot, outfit)
    and outfit.worn.get(slot) is some(worn)
    and piece.dye == worn.dye
    and identical(wardrobe.items.get(worn.tag), some(piece.item))
}

fn worn_pieces(outfit: Outfit, wardrobe: Wardrobe) -> List<Piece> {
  claim result.size == Slot.all.count(slot => is_filled(slot, outfit, wardrobe))
  claim every slot: Slot {
    if piece_in(slot, outfit, wardrobe) is some(piece) {
      any other in result { identical(other, piece) }
    }
  }

  prove every slot: Slot { Slot.all[Int(slot)] == slot }
  Slot.all.filter_map(slot => piece_in(slot, outfit, wardrobe))
}

fn piece_in(slot: Slot, outfit: Outfit, wardrobe: Wardrobe) -> Piece? {
  claim if result is some(piece) {
    is_worn_in(slot, piece, outfit, wardrobe)
  } else {
    is_put_away(slot, outfit) or wardrobe.item_in(outfit, slot) is none
  }

  if outfit.is_stowed(slot) { return none }
  worn = try outfit.worn.get(slot)
  Piece { item: try wardrobe.items.get(worn.tag), dye: worn.dye }
}

pub fn Figure.stack(self, facing: Facing) -> Stack {
  spec listed = result.layers + result.hidden
  spec scene = scene_of(result.layers, @rulings, facing)
  claim result.facing == facing

  // Each layer that has any art is listed once, as it ought to be shown.
  claim every layer in listed { is_fitted_from(layer, @pieces, facing) }
  claim has_every_layer(listed, @pieces, facing)
  claim is_permutation(
    listed.map(name_of),
    @pieces.flat_map(piece => listed_parts(piece, @pieces, facing)),
  )

  claim every layer in result.layers { layer.fit is not :hidden(_) }
  claim every layer in result.hidden { layer.fit is :hidden(_) }

  // Every contradiction is named, there are no false alarms, and just their layers are marked.
  claim breaks_no_rule_silently(result.layers, result.loops, @rulings, facing)
  claim scene.is_reported_by(result.loops)
  claim every layer in result.layers { layer.is_in_loop == is_mentioned(layer.part, result.loops) }

  // No item covers its own layers needlessly, and nothing moves unless a rule needs it to.
  spec usual = in_usual_order(@pieces, facing).filter(layer => layer.fit is not :hidden(_))
  spec usual_scene = scene_of(usual, @rulings, facing)
  claim usual_scene.keeps_items_in_order(result.layers, usual, result.loops)
  claim if usual_scene.is_in_order() { result.layers.map(name_of) == usual.map(name_of) }

  // Unless a rule moves layers, what's painted on the body lies on it.
  claim if usual_scene.is_in_order() { not buries_an_item(result.layers) }

  claim never panics
  claim terminates

  fitted = in_usual_order(@pieces, facing)
  shown = fitted.filter(layer => layer.fit is not :hidden(_))
  (layers, loops) = stack_up(shown, @rulings, facing)
  hidden = fitted.filter(layer => layer.fit is :hidden(_))
  proof names_are_kept(fit_layers(@pieces, facing), fitted, layers, hidden)
  proof marks_are_ignored(fit_layers(@pieces, facing), layers + hidden, @pieces, facing)
  proof hiding_buries_nothing(fitted)
  proof burying_goes_by_names(shown, layers)
  proof order_of_parts_is_ignored(
    scene_of(shown, @rulings, facing),
    scene_of(layers, @rulings, facing),
    loops,
  )

  Stack { facing, layers, hidden, loops }
}

fn in_usual_order(pieces: [Piece], facing: Facing) -> List<Fitted> {
  spec fitted = fit_layers(pieces, facing)
  claim is_permutation(result, fitted)
  claim every i in 1..result.size {
    result[i - 1].part.usual_depth(facing) <= result[i].part.usual_depth(facing)
  }

  claim not buries_an_item(result)

  // At one depth the body goes first. The rest go by slot, and then as their items name them.
  claim keeps_ties(
    result,
    fitted,
    (a, b) => (a.part.usual_depth(facing), a.tag != body_tag)
      < (b.part.usual_depth(facing), b.tag != body_tag),
  )

  fit_layers(pieces, facing)
    .sorted_by(layer => (layer.part.usual_depth(facing), layer.tag != body_tag))
}

// `usual` has the layers that show, in their usual order.
fn stack_up(
  usual: [Fitted],
  rulings: [Ruling],
  facing: Facing,
) -> (List<Fitted>, List<List<Step>>) {
  spec scene = scene_of(usual, rulings, facing)
  claim is_permutation(result.0.map(name_of), usual.map(name_of))
  claim are_among(result.0, usual) and are_among(usual, result.0)
  claim breaks_no_rule_silently(result.0, result.1, rulings, facing)
  claim scene.is_reported_by(result.1)
  claim every layer in result.0 { layer.is_in_loop == is_mentioned(layer.part, result.1) }
  claim scene.keeps_items_in_order(result.0, usual, result.1)
  claim if scene.is_in_order() { result.0.map(name_of) == usual.map(name_of) }
  claim never panics
  claim terminates

  parts = usual.map(layer => layer.part)
  links = links_between(parts, rulings, facing)
  Ordering { order, loops: found } = arrange(usual.map(layer => layer.tag), links)
  layers = order.map(at => Fitted { ..usual[at], is_in_loop: is_caught(at, found) })
  loops = found.map(chain => steps_of(chain, parts, rulings))
  proof loops_carry_over(loops, found, links, scene)
  prove every at in 0..parts.size { is_caught(at, found) == is_mentioned(parts[at], loops) } by {
    marks_carry_over(at, loops, found, links, scene)
  }

  proof broken_rules_are_caught(layers, order, loops, found, links, scene)
  prove identical(layers.map(name_of), order.map(at => name_of(usual[at])))
  proof reordered(usual.map(name_of), order, layers.map(name_of))
  prove is_taken_in(order, layers, usual)
  prove every other: List<Size> {
    if scene.allows(other, loops) {
      every link in links {
        is_named(link, found) or is_behind(other, link.under, link.over)
      }
    }
  }

  prove scene.is_best(order, usual, loops)
  prove if scene.is_in_order() {
    every link in links { link.under < link.over }
  }

  (layers, loops)
}

fn is_caught(layer: Size, found: [List<Link>]) -> Bool {
  found.any(chain => chain.any(link => link.under == layer or link.over == layer))
}

pub fn Figure.stacks(self) -> List<Stack> {
  claim result.size == Facing.all.size
  claim every facing: Facing {
    @stack(facing) returns _ and identical(result[Int(facing)], @stack(facing))
  }

  Facing.all.map(facing => @stack(facing))
}

fn steps_of(found: [Link], parts: [Part], rulings: [Ruling]) -> List<Step> {
  proved require every link in found {
    link.rule < rulings.size and link.under < parts.size and link.over < parts.size
  }

  claim every facing: Facing {
    if every link in found { is_demanded(link, parts, rulings, facing) } {
      is_told(result, found, Scene { parts, rulings, facing })
    }
  }

  found.reversed().map(link => {
    ruling = rulings[link.rule]
    rule = ruling.id.rule
    other = parts[if rule.relation == :over { link.under } else { link.over }]
    Step { ruling, part: rule.part, relation: rule.relation, other }
  })
}
