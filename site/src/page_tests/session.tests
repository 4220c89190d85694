// The proofs stop at plain functions. This checks that the page gives them the right things, and
// shows what they return, whatever order the controls are used in.
import random
import test_tabs { BrowserTab, css, open_tab }
import ../app
import ../catalog
import ../rules/codes/share_code { decode, encode }
import ../rules/layers/figure { Figure, dress }
import ../rules/layers/rulebook { Rulebook }
import ../rules/outfit { Outfit, Worn }
import ../rules/problems/outfit_problem { find_problems }
import ../rules/rig { Facing }
import ../rules/tag { Tag }
import ./helpers/fixtures { first_code }
import ./helpers/steps { code_on, drawn, pick, wear_code }
import ./helpers/stored { plant_items }

with test_tabs

// Between them, these hide, swap, stow, dispute, contradict and replace each other.
table Pick | tag: Tag | aisle: Str {
  hood     | "HOOD"   | "Head"
  helm     | "HELM"   | "Head"
  ponytail | "PONY"   | "Head"
  ruff     | "RUFF"   | "Extras"
  furs     | "FURS"   | "Extras"
  quiver   | "QUIV"   | "Gear"
  wings    | "WING"   | "Gear"
  lantern  | "LAMP"   | "Gear"
}

type Move = click(Pick) | turn | undo | redo | reload | paste_first_code | add_item_elsewhere

// A move takes about half a second, so a few sessions each make every move twice.
fn shuffled_moves(seed: u64) -> List<Move> {
  once = Pick.all.map(choice => Move.click(choice))
    + [:turn, :undo, :undo, :redo, :reload, :paste_first_code, :add_item_elsewhere]
  var moves = once + once, dice = random.new(seed)
  dice.shuffle(edit moves)
  moves
}

fn expect_shown(tab: BrowserTab, figure: Figure, facing: Facing) {
  stack = figure.stack(facing)
  expect drawn(tab) == stack.layers.map(layer => layer.label())
  expect tab.texts(css(".layers .name")).reversed() == stack.layers.map(layer => layer.label())
  expect tab.texts(css(".layers .place")).reversed().map(place => place == "?")
    == stack.layers.map(layer => layer.is_in_loop)

  problems = find_problems(figure.stacks())
  expect (tab.count(css(".verdict.fits")) == 1) == problems.is_empty()
  expect tab.texts(css(".problem p")) == problems.flat_map(problem => problem.sentences())
  expect tab.texts(css(".problem header button"))
    == problems.flat_map(problem => problem.facings.map(it => "{it.name}"))
}

test "the page shows just what's worn now, however it came to be worn" {
  set_time_limit(180s)
  (body, stock) = (catalog.body(), catalog.stock())
  tab = open_tab("/")
  var outfit = decode(first_code, stock), facing = Facing.front
  var past = List<Outfit>(), future = List<Outfit>()
  for number, move in shuffled_moves(u64(each(0..4))) {
    before = copy outfit
    match move {
      :click(choice) => {
        item = stock.items[choice.tag]
        pick(tab, choice.aisle, [item.name])
        if outfit.worn.get(item.slot)?.tag == item.tag {
          _ = outfit.worn.swap_remove(item.slot)
        } else {
          outfit.worn[item.slot] = Worn { tag: item.tag, dye: item.dye }
        }
      }
      :paste_first_code => {
        wear_code(tab, first_code)
        outfit = decode(first_code, stock)
      }
      :turn => {
        tab.click("Turn right")
        facing = facing.turned(1)
      }
      :undo => if past.pop() is some(earlier) {
        tab.click("Undo")
        future.push(replace(edit outfit, earlier))
      }
      :redo => if future.pop() is some(later) {
        tab.click("Redo")
        past.push(replace(edit outfit, later))
      }
      :reload => {
        tab.reload()
        (past, future, facing) = ([], [], :front)
      }
      :add_item_elsewhere =>
        plant_items(tab, ["item XCAP Cap {number}\nslot head\nhide hair\nrule hat under head"])
    }

    if move is :click(_) | :paste_first_code and outfit != before {
      past.push(before)
      future.clear()
    }

    expect code_on(tab) == encode(outfit, stock)
    expect (tab.is_disabled("Undo"), tab.is_disabled("Redo"))
      == (past.is_empty(), future.is_empty())
    expect_shown(tab, dress(body, outfit, stock, Rulebook {}), facing)
  }
}
