// What ought to become of a layer, given the other items on the figure. Only claims use this, and
// it shares no code with fitting.stet, which is proved against it.
import ../item { Item, Layer, Shape }
import ../rig { Facing, Part }
import ../tag { Tag }
import ./fitting { Fit, Fitted, Piece, Request }

// A layer among other items, as seen from one direction.
pub spec data Spot { layer: Layer, others: [Frozen<Item>], facing: Facing }

// An item never hides or swaps its own layers.
pub spec fn spot_of(layer: Layer, piece: Piece, pieces: [Piece], facing: Facing) -> Spot {
  others = pieces.map(other => other.item).filter(other => other.tag != piece.item.tag)
  Spot { layer, others, facing }
}

pub spec fn Spot.is_hidden(self) -> Bool {
  any other in @others { other.hides.has(@layer.part) }
}

pub spec fn Spot.is_asked_for(self, alternate: Str) -> Bool {
  any other in @others { other.swaps.get(@layer.part) == alternate }
}

spec fn Spot.has_request(self, request: Request) -> Bool {
  any other in @others {
    other.name == request.asker and other.swaps.get(@layer.part) == request.alternate
  }
}

// Whether no item wants any alternate but this one.
pub spec fn Spot.agrees_on(self, alternate: Str) -> Bool {
  every other in @others {
    if other.swaps.get(@layer.part) is some(wanted) { wanted == alternate }
  }
}

// An alternate that was given "nothing" is drawn, though it has no shapes.
pub spec fn Spot.is_drawn_as(self, alternate: Str) -> Bool {
  @layer.alternates.get(alternate) is some(art) and art.views.has(@facing)
}

pub spec fn Spot.plain_shapes(self) -> [Shape] { @layer.plain.views.get(@facing) else [] }

pub spec fn Spot.shapes_as(self, alternate: Str) -> [Shape] {
  if @is_drawn_as(alternate) { @layer.alternates[alternate].views[@facing] } else { [] }
}

// A layer is changed for exactly as long as some other item on the figure asks for that.
pub spec fn Spot.has_fit(self, fit: Fit) -> Bool {
  match fit {
    :plain => not @is_hidden() and every other in @others { not other.swaps.has(@layer.part) }
    :hidden(by) => any other in @others { other.name == by and other.hides.has(@layer.part) }
    :swapped(request) => @grants(request) and @is_drawn_as(request.alternate)
    :missing(request) => @grants(request) and not @is_drawn_as(request.alternate)
    :disputed(requests) => not @is_hidden()
      and (any request in requests { not @agrees_on(request.alternate) })
      and (every request: Request { requests.has(request) == @has_request(request) })
  }
}

spec fn Spot.grants(self, request: Request) -> Bool {
  not @is_hidden() and @has_request(request) and @agrees_on(request.alternate)
}

// The art that goes with a fit.
pub spec fn Spot.shapes_of(self, fit: Fit) -> [Shape] {
  match fit {
    :swapped(request) => @shapes_as(request.alternate)
    :disputed(requests) if @plain_shapes().is_empty() =>
      requests.flat_map(request => @shapes_as(request.alternate))
    else => @plain_shapes()
  }
}

// Whether there's nothing to list from this direction.
pub spec fn Spot.is_blank(self) -> Bool {
  if @is_hidden() { return @plain_shapes().is_empty() }
  shows_no_alternate = every other in @others {
    if other.swaps.get(@layer.part) is some(wanted) { @shapes_as(wanted).is_empty() }
  }

  is_replaced = any other in @others {
    other.swaps.get(@layer.part) is some(wanted) and @agrees_on(wanted) and @is_drawn_as(wanted)
  }

  shows_no_alternate and (is_replaced or @plain_shapes().is_empty())
}

// Whether the layer is drawn in magenta, for want of this alternate.
pub spec fn Spot.lacks(self, alternate: Str) -> Bool {
  not @is_hidden()
    and not @plain_shapes().is_empty()
    and @is_asked_for(alternate)
    and @agrees_on(alternate)
    and not @is_drawn_as(alternate)
}

pub spec fn Spot.becomes(self, fitted: Fitted, piece: Piece) -> Bool {
  fitted.tag == piece.item.tag
    and fitted.item_name == piece.item.name
    and fitted.dye == piece.dye
    and fitted.part == @layer.part
    and @has_fit(fitted.fit)
    and fitted.shapes == @shapes_of(fitted.fit)
    and not fitted.shapes.is_empty()
}

// Whether `fitted` is one of the pieces' layers, as it ought to be shown.
pub spec fn is_fitted_from(fitted: Fitted, pieces: [Piece], facing: Facing) -> Bool {
  any piece in pieces {
    any layer in piece.item.layers { spot_of(layer, piece, pieces, facing).becomes(fitted, piece) }
  }
}

// Whether `listed` has every layer of the pieces that isn't blank.
pub spec fn has_every_layer(listed: [Fitted], pieces: [Piece], facing: Facing) -> Bool {
  every piece in pieces {
    every layer in piece.item.layers {
      spot = spot_of(layer, piece, pieces, facing)
      spot.is_blank() or any fitted in listed { spot.becomes(fitted, piece) }
    }
  }
}

pub spec fn name_of(fitted: Fitted) -> (Tag, Part) { (fitted.tag, fitted.part) }

pub spec fn listed_parts(piece: Piece, pieces: [Piece], facing: Facing) -> [(Tag, Part)] {
  piece.item.layers
    .filter(layer => not spot_of(layer, piece, pieces, facing).is_blank())
    .map(layer => (piece.item.tag, layer.part))
}

pub proof fn blank_means_no_shapes(spot: Spot, fit: Fit) {
  require spot.has_fit(fit)
  claim spot.is_blank() == spot.shapes_of(fit).is_empty()

  if fit is :disputed(requests) {
    prove every other in spot.others {
      if other.swaps.get(spot.layer.part) is some(alternate) {
        requests.has(Request { asker: other.name, alternate })
      }
    }
  }
}
