// A figure depends only on what's worn now, and on those items as the wardrobe has them.
part of figure

// Taking an item off leaves the figure as if it had never been worn, whatever it replaced, and
// whatever else was changed while it was on.
pub proof fn taking_off_leaves_no_trace(
  wearing: Outfit,
  never_wore: Outfit,
  slot: Slot,
  body: Frozen<Item>,
  wardrobe: Wardrobe,
  rulebook: Rulebook,
) {
  require wearing.skin == never_wore.skin and not never_wore.worn.has(slot)
  require every other: Slot {
    other == slot or wearing.worn.get(other) == never_wore.worn.get(other)
  }

  spec after = dress(body, taken_off(wearing, slot), wardrobe, rulebook)
  spec wanted = dress(body, never_wore, wardrobe, rulebook)
  claim identical(after, wanted) and identical(after.stacks(), wanted.stacks())

  same_choices_give_same_pieces(taken_off(wearing, slot), never_wore, wardrobe, wardrobe)
}

// The same outfit gives the same figure, whatever is added or revised that it doesn't wear.
pub proof fn other_items_leave_no_trace(
  outfit: Outfit,
  tag: Tag,
  then: Wardrobe,
  now: Wardrobe,
  body: Frozen<Item>,
  rulebook: Rulebook,
) {
  require now.differs_just_in(tag, then) and every _, worn in outfit.worn { worn.tag != tag }
  claim identical(dress(body, outfit, now, rulebook), dress(body, outfit, then, rulebook))

  same_choices_give_same_pieces(outfit, outfit, now, then)
}

proof fn same_choices_give_same_pieces(a: Outfit, b: Outfit, for_a: Wardrobe, for_b: Wardrobe) {
  require every slot: Slot { a.worn.get(slot) == b.worn.get(slot) }
  require every _, worn in a.worn {
    identical(for_a.items.get(worn.tag), for_b.items.get(worn.tag))
  }

  claim identical(worn_pieces(a, for_a), worn_pieces(b, for_b))

  proof maps_go_by_entries()
  prove every slot: Slot {
    identical(piece_in(slot, a, for_a), piece_in(slot, b, for_b))
  }

  prove every count in 0..=Slot.all.size {
    identical(
      Slot.all[..count].filter_map(slot => piece_in(slot, a, for_a)),
      Slot.all[..count].filter_map(slot => piece_in(slot, b, for_b)),
    )
  }
}

// Once an item is off, each layer that nothing else hides or swaps is drawn with its plain art.
pub proof fn what_it_changed_comes_back(
  wearing: Outfit,
  slot: Slot,
  body: Frozen<Item>,
  wardrobe: Wardrobe,
  rulebook: Rulebook,
  facing: Facing,
) {
  spec after = dress(body, taken_off(wearing, slot), wardrobe, rulebook)
  claim if after.stack(facing) returns stack {
    every piece in after.pieces {
      every layer in piece.item.layers {
        is_left_alone = leaves_alone(body, piece, layer.part)
          and every other, worn in wearing.worn {
            if other != slot and wardrobe.items.get(worn.tag) is some(item) {
              leaves_alone(item, piece, layer.part)
            }
          }

        if is_left_alone { shows_plain_art(stack.layers, piece, layer, facing) }
      }
    }
  }

  if after.stack(facing) returns stack {
    prove every piece in after.pieces {
      every layer in piece.item.layers {
        if every other in after.pieces { leaves_alone(other.item, piece, layer.part) } {
          shows_plain_art(stack.layers, piece, layer, facing)
        }
      }
    } by {
      left_alone_means_plain(stack, after.pieces, piece, layer, facing)
    }
  }
}

proof fn left_alone_means_plain(
  stack: Stack,
  pieces: [Piece],
  piece: Piece,
  layer: Layer,
  facing: Facing,
) {
  require has_every_layer(stack.layers + stack.hidden, pieces, facing)
  require every hidden in stack.hidden { hidden.fit is :hidden(_) }
  require any other in pieces { identical(other, piece) }
  require any other in piece.item.layers { identical(other, layer) }
  claim if every other in pieces { leaves_alone(other.item, piece, layer.part) } {
    shows_plain_art(stack.layers, piece, layer, facing)
  }

  spot = spot_of(layer, piece, pieces, facing)
  prove spot.is_blank() or any fitted in stack.layers + stack.hidden { spot.becomes(fitted, piece) }
}

spec fn shows_plain_art(drawn: [Fitted], piece: Piece, layer: Layer, facing: Facing) -> Bool {
  shapes = layer.plain.views.get(facing) else []
  shapes.is_empty() or any shown in drawn {
    name_of(shown) == (piece.item.tag, layer.part)
      and shown.fit == :plain
      and shown.shapes == shapes
  }
}

spec fn leaves_alone(item: Frozen<Item>, piece: Piece, part: Part) -> Bool {
  item.tag == piece.item.tag or not (item.hides.has(part) or item.swaps.has(part))
}

fn taken_off(take outfit: Outfit, slot: Slot) -> Outfit {
  outfit.take_off(slot)
  outfit
}
