import ./catalog
import ./rules/figure { dress }
import ./rules/outfit { Outfit, Worn }
import ./rules/rulebook { Rulebook }
import ./views/drawing { Portrait }

live wardrobe = catalog.stock()
live body = catalog.body()

view Page() {
  <main class="row">
    for tag, item in @wardrobe.items key tag {
      outfit = Outfit { worn: Map.of([item], it => (it.slot, Worn { tag, dye: it.dye })) }
      for stack in dress(@body, outfit, @wardrobe, Rulebook {}).stacks() key stack.facing {
        <div style.width="140px"><Portrait stack={stack} skin={outfit.skin}/></div>
      }
    }
  </main>
}
