// The figure, large, and the controls that turn it.
import icons { Icon }
import ../state/camera
import ../state/dressing
import ./drawing { LayerArt, Portrait }

pub view Stage() {
  <section class="stage light" aria-label="Figure">
    <div class="scene">
      <LargeFigure/>
      <button class="icon turn" aria-label="Turn left" on.click={camera.turn(-1)}>
        <Icon name={icons.chevron_left}/>
      </button>
      <button class="icon turn" aria-label="Turn right" on.click={camera.turn(1)}>
        <Icon name={icons.chevron_right}/>
      </button>
    </div>
    <div class="facings" role="group" aria-label="Facing">
      for stack in dressing.stacks key stack.facing {
        <button
          class="plain"
          aria-pressed={stack.facing == camera.facing}
          on.click={camera.face(stack.facing)}
        >
          <Portrait stack={stack} skin={dressing.outfit.skin}/>
          {stack.facing.label}
        </button>
      }
    </div>
  </section>
}

view LargeFigure() {
  <svg
    class="figure"
    viewBox="-100 -10 200 290"
    role="img"
    aria-label="The figure, facing {camera.facing.name}"
  >
    <ellipse class="shadow" cx="0" cy="263" rx="64" ry="10"/>
    for layer in camera.stack.layers key layer.id() {
      <g class="cel" aria-label={layer.label()}>
        <LayerArt layer={layer} skin={dressing.outfit.skin} facing={camera.facing}/>
      </g>
    }
  </svg>
}
