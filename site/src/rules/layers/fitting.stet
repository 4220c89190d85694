// Works out what becomes of each layer, given everything else that's worn.
import ../dyes { Dye }
import ../item { Item, Layer, Shape }
import ../rig { Facing, Part }
import ../tag { Tag }
import ./spot {
  Spot, blank_means_no_shapes, has_every_layer, is_fitted_from, listed_parts, name_of, spot_of,
}

// An item that's on the figure.
pub data Piece { item: Frozen<Item>, dye: Dye }

// The item called `asker` wants a layer to show this alternate.
pub data Request { asker: Text, alternate: Text }

pub type Fit =
  | plain
  | hidden(by: Text)
  | swapped(Request)
  // The alternate hasn't been drawn from this direction.
  | missing(Request)
  // Two items want different alternates, and neither gets its way.
  | disputed(List<Request>)

pub data Fitted {
  tag: Tag,
  item_name: Text,
  part: Part,
  dye: Dye,
  fit: Fit,
  shapes: List<Shape>,
  // Whether the rules about its place contradict each other.
  is_in_loop: Bool = false,
}

pub fn Fitted.id(self) -> Text { "{@tag}.{@part.name}" }

pub fn Fitted.label(self) -> Text { "{@item_name}: {@part.label()}" }

pub fn Fitted.is_unsettled(self) -> Bool { @is_in_loop or @fit is :disputed(_) }

// Returns the layers that have any art from this direction, including those that are hidden.
pub fn fit_layers(pieces: [Piece], facing: Facing) -> List<Fitted> {
  claim every layer in result {
    is_fitted_from(layer, pieces, facing) and not layer.is_in_loop
  }

  claim has_every_layer(result, pieces, facing)

  // Each is listed once, in the order of the pieces and then of their own layers.
  claim result.map(name_of) == pieces.flat_map(piece => listed_parts(piece, pieces, facing))

  pieces.flat_map(piece => fit_piece(piece, pieces, facing))
}

fn fit_piece(piece: Piece, pieces: [Piece], facing: Facing) -> List<Fitted> {
  claim every fitted in result {
    not fitted.is_in_loop and any layer in piece.item.layers {
      spot_of(layer, piece, pieces, facing).becomes(fitted, piece)
    }
  }

  claim every layer in piece.item.layers {
    spot = spot_of(layer, piece, pieces, facing)
    spot.is_blank() or any fitted in result { spot.becomes(fitted, piece) }
  }

  claim result.map(name_of) == listed_parts(piece, pieces, facing)

  others = pieces.map(other => other.item).filter(other => other.tag != piece.item.tag)
  piece.item.layers.filter_map(layer => fitted_among(layer, piece, others, facing))
}

fn fitted_among(layer: Layer, piece: Piece, others: [Frozen<Item>], facing: Facing) -> Fitted? {
  spec spot = Spot { layer, others, facing }
  claim (result is none) == spot.is_blank()
  claim if result is some(fitted) { spot.becomes(fitted, piece) and not fitted.is_in_loop }

  fit = fit_layer(layer, others, facing)
  shapes = shapes_for(layer, fit, facing)
  proof blank_means_no_shapes(spot, fit)
  if shapes.is_empty() { return none }
  item = piece.item
  Fitted { tag: item.tag, item_name: item.name, part: layer.part, dye: piece.dye, fit, shapes }
}

// Whether the layer would be drawn, in any version, among these other items.
pub fn is_in_sight(layer: Layer, others: [Frozen<Item>], facing: Facing) -> Bool {
  spec spot = Spot { layer, others, facing }
  claim result == (not spot.is_hidden() and not spot.is_blank())

  fit = fit_layer(layer, others, facing)
  proof blank_means_no_shapes(spot, fit)
  fit is not :hidden(_) and not shapes_for(layer, fit, facing).is_empty()
}

// Whether the layer would be drawn in magenta among these other items.
pub fn lacks_alternate(layer: Layer, others: [Frozen<Item>], facing: Facing) -> Bool {
  spec spot = Spot { layer, others, facing }
  claim result == any other in others {
    other.swaps.get(layer.part) is some(wanted) and spot.lacks(wanted)
  }

  fit_layer(layer, others, facing) is :missing(_) and is_in_sight(layer, others, facing)
}

fn fit_layer(layer: Layer, others: [Frozen<Item>], facing: Facing) -> Fit {
  spec is_hidden = any other in others { other.hides.has(layer.part) }
  spec is_asked = any other in others { other.swaps.has(layer.part) }
  spec all_agree = every a in others {
    every b in others { agree(a, b, layer.part) }
  }

  // A layer is changed for exactly as long as some other item on the figure asks for that.
  claim (result is :hidden(_)) == is_hidden
  claim (result is :plain) == (not is_hidden and not is_asked)
  claim (result is :disputed(_)) == (not is_hidden and not all_agree)
  claim Spot { layer, others, facing }.has_fit(result)

  part = layer.part
  if others.first_where(other => other.hides.has(part)) is some(hider) {
    return :hidden(hider.name)
  }

  first = others.first_where(other => other.swaps.has(part)) else return :plain
  request = request_of(first, part)
  if others.any(other => other.swaps.has(part) and other.swaps[part] != request.alternate) {
    askers = others.filter(other => other.swaps.has(part))
    return :disputed(askers.map(asker => request_of(asker, part)))
  }

  is_drawn = layer.alternates.get(request.alternate) is some(art) and art.views.has(facing)
  if is_drawn { :swapped(request) } else { :missing(request) }
}

spec fn agree(a: Frozen<Item>, b: Frozen<Item>, part: Part) -> Bool {
  not a.swaps.has(part) or not b.swaps.has(part) or a.swaps.get(part) == b.swaps.get(part)
}

fn request_of(asker: Frozen<Item>, part: Part) -> Request {
  Request { asker: asker.name, alternate: asker.swaps[part] }
}

// Where there's no alternate to show, the plain art marks the spot.
fn shapes_for(layer: Layer, fit: Fit, facing: Facing) -> List<Shape> {
  plain = layer.plain.views.get(facing) else []
  match fit {
    :swapped(request) => alternate_shapes(layer, request, facing)
    // A dispute still has to be seen where only the alternates have any art.
    :disputed(requests) if plain.is_empty() =>
      requests.flat_map(request => alternate_shapes(layer, request, facing))
    else => plain
  }
}

fn alternate_shapes(layer: Layer, request: Request, facing: Facing) -> List<Shape> {
  art = layer.alternates.get(request.alternate) else return []
  art.views.get(facing) else []
}
