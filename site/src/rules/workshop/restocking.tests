import ../samples { sample }

fn stock() -> Wardrobe {
  var wardrobe = Wardrobe()
  wardrobe.put(sample("HOOD", :head, [:hat]))
  wardrobe
}

fn restocked_from(saved: [(Str, Str)]) -> (List<Text>, List<Text>) {
  sources = Map.of(saved, ((tag, source)) => ("{tag}", "{source}"))
  restocked = restock(stock(), SavedItems { sources })
  (restocked.wardrobe.items.values().map(item => item.name), restocked.unreadable_tags)
}

test "saved items revise the built-in ones, or join them" {
  expect restocked_from([]) == (["HOOD"], [])
  expect restocked_from([
    ("XMSK", "item XMSK Mask\nslot face"),
    ("HOOD", "item HOOD Cowl\nslot head"),
  ]) == (["Cowl", "Mask"], [])
}

test "a saved item that would move a tag is reported, and the rest are still read" {
  expect restocked_from([
    ("HOOD", "item HOOD Cowl\nslot neck"),
    ("XMSK", "item XMSK Mask\nslot face"),
  ]) == (["HOOD", "Mask"], ["HOOD"])
}

// Otherwise saving a new XMSK would write over XCAP, and its codes would stop working.
test "a text that's saved under another item's tag is reported" {
  expect restocked_from([("XMSK", "item XCAP Cap\nslot head")]) == (["HOOD"], ["XMSK"])
}
