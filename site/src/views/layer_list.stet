// The resolved drawing order, with the front layer at the top, as an art program lists it.
import ../rules/layers/fitting { Fitted }
import ../state/camera
import ../state/dressing
import ../state/studio
import ./portrait { LayerArt }

pub view LayerList() {
  live stowed = studio.wardrobe.stowed_in(dressing.outfit)
  live carried = studio.wardrobe.item_in(dressing.outfit, :both_hands)

  <p class="muted">
    "Facing {camera.facing.name}, nearest first. Point at a layer to pick it out."
  </p>
  if camera.stack.hidden.size + @stowed.size > 0 {
    <ul class="put-away" aria-label="Not drawn">
      for layer in camera.stack.hidden key layer.id() {
        <li><span class="name">{layer.label()}</span><FitBadge layer={layer}/></li>
      }
      for item in @stowed key item.tag {
        <li>
          <span class="name">{item.name}</span>
          <span class="badge">"stowed for {@carried?.name else ""}"</span>
        </li>
      }
    </ul>
  }
  <ol class="layers" aria-label="Drawing order">
    for at, layer in reverse camera.stack.layers key layer.id() {
      <Row layer={layer} number={at + 1}/>
    }
  </ol>
}

view Row(layer: Fitted, number: Int) {
  tip: Text? = if layer.fit is :swapped(request) { "Swapped by {request.asker}" } else { none }

  <li
    tabindex="0"
    data-tip={tip}
    on.pointerenter={camera.pick_out(layer.id())}
    on.focus={camera.pick_out(layer.id())}
    on.pointerleave={camera.pick_out(none)}
    on.blur={camera.pick_out(none)}
  >
    <span class="place">
      if layer.is_in_loop { "?" } else { "{number}" }
    </span>
    <svg viewBox="-90 10 180 260" aria-hidden="true">
      <LayerArt layer={layer} skin={dressing.outfit.skin} facing={camera.facing}/>
    </svg>
    <span class="name">{layer.label()}</span>
    if layer.is_in_loop { <span class="badge danger">"no order"</span> }
    <FitBadge layer={layer}/>
  </li>
}

view FitBadge(layer: Fitted) {
  match layer.fit {
    :plain => {}
    :hidden(by) => <span class="badge">"hidden by {by}"</span>
    :swapped(request) => <span class="badge primary">{request.alternate}</span>
    :missing(request) => <span class="badge warning">"needs {request.alternate}"</span>
    :disputed(_) => <span class="badge danger">"disputed"</span>
  }
}
