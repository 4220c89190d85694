// The figure, large, and the controls that turn it.
import icons { Icon }
import ../state/camera
import ../state/dressing
import ./portrait { LayerArt, Portrait }

pub view Stage() {
  var is_spread = false

  <section class="stage light" aria-label="Figure">
    <div class="scene">
      <LargeFigure is_spread={@is_spread}/>
      <label class="spread-switch">
        <input type="checkbox" role="switch" checked={edit @is_spread}/>"Spread the layers"
      </label>
      <button
        class="icon turn"
        aria-label="Turn left"
        data-tip="Turn left"
        data-tip-keys="Q"
        on.click={camera.turn(-1)}
      >
        <Icon name={icons.chevron_left}/>
      </button>
      <button
        class="icon turn"
        aria-label="Turn right"
        data-tip="Turn right"
        data-tip-keys="E"
        on.click={camera.turn(1)}
      >
        <Icon name={icons.chevron_right}/>
      </button>
    </div>
    <div class="facings" role="group" aria-label="Facing">
      for stack in dressing.stacks key stack.facing {
        <button
          class="plain"
          aria-label={stack.facing.label}
          aria-pressed={stack.facing == camera.facing}
          on.click={camera.face(stack.facing)}
        >
          <Portrait stack={stack} skin={dressing.outfit.skin}/>
          {stack.facing.label}
          count = dressing.problems.count(problem => problem.facings.has(stack.facing))
          if count > 0 { <span class="count" aria-hidden="true">"{count}"</span> }
        </button>
      }
    </div>
  </section>
}

view LargeFigure(is_spread: Bool) {
  <svg
    class="figure"
    class.spread={is_spread}
    viewBox="-100 -10 200 290"
    role="img"
    aria-label="The figure, facing {camera.facing.name}"
  >
    <ellipse class="shadow" cx="0" cy="263" rx="64" ry="10"/>
    for at, layer in camera.stack.layers key layer.id() {
      (x, y, scale) = if is_spread {
        place_in_grid(at, camera.stack.layers.size)
      } else {
        (0.0, 0.0, 1.0)
      }
      <g
        class="cel"
        class.faded={camera.picked_out is some(id) and id != layer.id()}
        style.transform="translate({x}px, {y}px) scale({scale})"
        aria-label={layer.label()}
      >
        <svg class="card-face" overflow="visible">
          <rect x="-94" y="0" width="188" height="278" rx="16"/>
          <text x="-82" y="32">
            if layer.is_in_loop { "?" } else { "{at + 1}" }
          </text>
        </svg>
        <LayerArt layer={layer} skin={dressing.outfit.skin} facing={camera.facing}/>
      </g>
    }
  </svg>
}

// Returns the offset and the scale that put a layer in its cell of a square grid.
fn place_in_grid(at: Size, count: Size) -> (F64, F64, F64) {
  columns = F64(count).sqrt().ceil().to_int_clamped(1, 100)
  scale = 1.0 / F64(columns)
  x = (F64(at % columns) + 0.5) * 200.0 * scale - 100.0
  (x, F64(at / columns) * 286.0 * scale - 8.0, scale)
}
