import ../catalog
import ./codes/share_code { encode }
import ./item { Item }
import ./tag { Tag }

test "with no pairs, a seed gives the surprise that it did before there were any" {
  stock = catalog.stock()
  expect encode(surprise(stock, 1), stock)
    == "SKIN4-PONY5-SPEC4-ROBEC-KILT7-BOOT6-CAPE6-RUFF4-BELT5-BOOK5-PACK3-66"
}

// The tags of 300 surprises, where one built-in item is never worn with some others.
fn surprises_where(tag: Tag, never_with: List<Tag>) -> List<List<Tag>> {
  var wardrobe = catalog.stock()
  wardrobe.put(Item { ..wardrobe.items[tag], never_with })
  List.filled_by(300, seed => surprise(wardrobe, u64(seed)).listed().map(worn => worn.tag))
}

test "a surprise has no pair, though each of its items turns up" {
  cases: List<(Tag, List<Tag>)> = [
    ("HOOD", ["CAPE", "FURS", "PNCH"]),
    ("HELM", ["LONG", "BRAD", "PONY", "CROP", "CURL"]),
    ("LAMP", ["SWRD", "TUNC"]),
  ]
  (tag, others) = cases[each(0..3)]
  outfits = surprises_where(tag, others)
  expect outfits.any(tags => tags.has(tag))
  for other in others {
    expect outfits.any(tags => tags.has(other))
    expect not outfits.any(tags => tags.has(tag) and tags.has(other))
  }
}

test "a pair leaves no surprise without trousers or a kilt, while either would do" {
  expect surprises_where("BOOT", ["TROU"]).all(tags => tags.has("TROU") or tags.has("KILT"))
}
