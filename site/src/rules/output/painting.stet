// Turns a fitted layer into the SVG paths that draw it.
import colors { Color }
import ../dyes { Dye, Skin }
import ../item { Paint, Shape }
import ../layers/fitting { Fitted }
import ../rig { Facing, Part }

const ink = hex("#2b2333")
const clear = hex("#00000000")
const outline_width = 2

// Games show a texture that's missing in magenta, so that nobody takes it for finished art.
const missing_color = hex("#ff2bd6")
const unsettled_color = hex("#e5242e")

pub data Stroke {
  path: Text,
  transform: Text,
  fill: Color = clear,
  color: Color = clear,
  width: Int = outline_width,
  dashes: Text = "none",
}

pub fn strokes(layer: Fitted, skin: Skin, facing: Facing) -> List<Stroke> {
  layer.shapes.flat_map(shape => {
    bare = Stroke { path: shape.path, transform: placement(layer.part, facing, shape.is_mirrored) }
    if layer.is_unsettled() { return ghost(shape, bare) }
    solid(
      shape,
      bare,
      if layer.fit is :missing(_) { missing_color } else { color_of(shape.paint, layer.dye, skin) },
    )
  })
}

fn solid(shape: Shape, bare: Stroke, color: Color) -> List<Stroke> {
  match shape.brush {
    :fill => [Stroke { ..bare, fill: color, color: ink }]
    :tint => [Stroke { ..bare, fill: color }]
    :line(width) => [Stroke { ..bare, color, width }]
    :tube(width) => [
      Stroke { ..bare, color: ink, width: width + 2 * outline_width },
      Stroke { ..bare, color, width },
    ]
  }
}

// Layers in a contradiction are see-through and all of one color, so the picture shows no winner.
fn ghost(shape: Shape, bare: Stroke) -> List<Stroke> {
  match shape.brush {
    :fill => [
      Stroke {
        ..bare,
        fill: unsettled_color.with_alpha(48),
        color: unsettled_color,
        dashes: "4 4",
      },
    ]
    :tube(width) => [Stroke { ..bare, color: unsettled_color.with_alpha(100), width }]
    :tint | :line(_) => [Stroke { ..bare, color: unsettled_color.with_alpha(100), width: 1 }]
  }
}

// Art is drawn for the right limb, from the front or facing right. The rest is its mirror image.
fn placement(part: Part, facing: Facing, is_mirrored: Bool) -> Text {
  is_flipped = match facing {
    :front => part.side == :left
    :back => part.side != :left
    :right => false
    :left => true
  }

  // A limb on the far side is a little ahead, so that it can be seen.
  shift = if not part.is_far(facing) { 0 } else if is_flipped { -8 } else { 8 }
  "matrix({if is_flipped == is_mirrored { 1 } else { -1 }} 0 0 1 {shift} 0)"
}

fn color_of(paint: Paint, dye: Dye, skin: Skin) -> Color {
  match paint {
    :dye => hex(dye.color)
    :dark => blend(hex(dye.color), ink)
    :light => blend(hex(dye.color), hex("#ffffff"))
    :skin => hex(skin.color)
    :ink => ink
    :white => hex("#faf5ea")
    :metal => hex("#c5ced9")
    :brass => hex("#e6b545")
    :wood => hex("#7a4e33")
    :blush => hex("#f0606055")
    :glow => hex("#ffd95a26")
  }
}

fn hex(text: Str) -> Color {
  colors.parse(text) else panic("a color in the source is misspelled")
}

// Moves a color a third of the way to another.
fn blend(from: Color, to: Color) -> Color {
  colors.rgb(mix(from.red(), to.red()), mix(from.green(), to.green()), mix(from.blue(), to.blue()))
}

fn mix(from: u8, to: u8) -> u8 { u8((2 * Int(from) + to) / 3) }

expect blend(hex("#0030ff"), hex("#ff0000")) == hex("#5520aa")
expect placement(:left_arm, :front, false) == "matrix(-1 0 0 1 0 0)"
expect placement(:left_arm, :back, false) == "matrix(1 0 0 1 0 0)"
expect placement(:right_arm, :left, true) == "matrix(1 0 0 1 -8 0)"
