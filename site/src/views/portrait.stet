import ../rules/dyes { Skin }
import ../rules/layers/figure { Stack }
import ../rules/layers/fitting { Fitted }
import ../rules/output/painting { strokes }
import ../rules/rig { Facing }

pub view Portrait(stack: Stack, skin: Skin) {
  <svg class="portrait" viewBox="-100 -10 200 285" aria-hidden="true">
    for layer in stack.layers key layer.id() {
      <LayerArt layer={layer} skin={skin} facing={stack.facing}/>
    }
  </svg>
}

pub view LayerArt(layer: Fitted, skin: Skin, facing: Facing) {
  <g stroke-linecap="round" stroke-linejoin="round">
    for i, stroke in strokes(layer, skin, facing) key i {
      <path
        d={stroke.path}
        transform={stroke.transform}
        fill={stroke.fill}
        stroke={stroke.color}
        stroke-width={stroke.width}
        stroke-dasharray={stroke.dashes}
      />
    }
  </g>
}
