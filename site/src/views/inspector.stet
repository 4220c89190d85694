// What the page has worked out about the outfit.
import ./layer_list { LayerList }
import ./problem_list { ProblemList }

pub view Inspector() {
  <ProblemList/>
  <div class="details"><LayerList/></div>
}
