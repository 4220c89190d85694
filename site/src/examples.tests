import ./catalog
import ./rules/figure { dress }
import ./rules/item { Item }
import ./rules/rulebook { Rulebook }
import ./rules/share_code { decode, encode }

test "an old code draws the same after new items are added ahead of the old ones" {
  (body, stock) = (catalog.body(), catalog.stock())
  var grown = Wardrobe()
  grown.put(Item { tag: "AAAA", name: "New hat", slot: :head, dye: :sky, hides: [:hair] })
  for item in stock.items.values().reversed() { grown.put(item) }

  for seed in u64(0)..20 {
    outfit = surprise(stock, seed)
    reread = decode(encode(outfit, stock), grown)
    expect reread == outfit
    expect dress(body, reread, grown, Rulebook {}).stacks()
      == dress(body, outfit, stock, Rulebook {}).stacks()
  }
}
