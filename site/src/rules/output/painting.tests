import ../item { Brush }
import ../layers/fitting { Fit, Request }

const tuck = Request { asker: "Hood", alternate: "tucked" }

// The colors that a layer with one shape is painted in, apart from its outline.
fn colors_of(fit: Fit, is_in_loop: Bool, paint: Paint, brush: Brush) -> List<Color> {
  shapes = [Shape { paint, brush, path: "M0 0", is_mirrored: false }]
  layer = Fitted {
    tag: "LONG",
    item_name: "Hair",
    part: :hair,
    dye: :moss,
    fit,
    shapes,
    is_in_loop,
  }

  strokes(layer, :sand, :front)
    .flat_map(stroke => [stroke.fill, stroke.color])
    .filter(color => color != clear and color != ink)
    .map(color => color.with_alpha(255))
}

test "whatever its paint and brush, a layer in a contradiction is red, and a missing one magenta" {
  (red, magenta) = (hex("#e5242e"), hex("#ff2bd6"))
  for paint in Paint.all {
    for brush in [Brush.fill, :tint, :line(2), :tube(9)] {
      expect Set.of(colors_of(:plain, true, paint, brush)) == Set.of([red])
      expect Set.of(colors_of(:missing(tuck), true, paint, brush)) == Set.of([red])
      expect Set.of(colors_of(:disputed([tuck]), false, paint, brush)) == Set.of([red])
      expect colors_of(:missing(tuck), false, paint, brush) == [magenta]
      expect not colors_of(:swapped(tuck), false, paint, brush)
        .any(it => it == red or it == magenta)
    }
  }
}
