// An SVG file of the figure from all four directions.
import colors { Color }
import markup
import ../layers/figure { Figure }
import ./painting { Stroke, strokes }

pub fn turnaround_svg(figure: Figure) -> Text {
  var groups = List<Html>()
  for at, stack in figure.stacks() {
    paths = stack.layers.flat_map(layer => strokes(layer, figure.skin, stack.facing)).map(path_tag)
    groups.push("<g transform='translate({100 + 200 * at} 10)'>{paths}</g>")
  }

  sheet: Html = """
    <svg xmlns="http://www.w3.org/2000/svg" viewBox="0 0 800 285"
      stroke-linecap="round" stroke-linejoin="round">{groups}</svg>
    """
  sheet.text()
}

fn path_tag(stroke: Stroke) -> Html {
  (fill, line) = (stroke.fill, stroke.color)
  """
    <path d="{stroke.path}" transform="{stroke.transform}"
      fill="rgb({fill.red()},{fill.green()},{fill.blue()})" fill-opacity="{opacity(fill)}"
      stroke="rgb({line.red()},{line.green()},{line.blue()})" stroke-opacity="{opacity(line)}"
      stroke-width="{stroke.width}" stroke-dasharray="{stroke.dashes}"/>
    """
}

fn opacity(color: Color) -> F64 { F64(color.alpha()) / 255.0 }
