// What the page has worked out about the outfit.
import ./layer_list { LayerList }

pub view Inspector() {
  <div class="details"><LayerList/></div>
}
