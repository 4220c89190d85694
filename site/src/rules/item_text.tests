import ./item { Shape }

const cowl = """
  # A comment may come first.
  item COWL Monk's cowl
  slot head
  dye walnut
  hide ears
  swap hair back_hair for tucked
  rule mantle over cloak pack facing back side
  layer hat
    front side: pair dark line 2 M1 2 L3 4
    front: dye oval 0 80 10 5
  layer hat mantle as lowered
    front: skin tint box -4 1 8 9
    back: nothing
  """

test "an item is read with its effects and its art" {
  item = read_item(cowl)
  expect (item.tag, item.name, item.slot, item.dye) == ("COWL", "Monk's cowl", :head, :walnut)
  expect item.hides == [:ears] and item.swaps.keys() == [:hair, :back_hair]
  expect item.rules == [
    Rule {
      part: :mantle,
      relation: :over,
      others: [:cloak, :pack],
      facings: [:right, :back, :left],
    },
  ]
  expect item.layers.map(layer => layer.part) == [:hat, :mantle]

  hat = item.layers[0]
  seam = Shape { paint: :dark, brush: :line(2), path: "M1 2 L3 4", is_mirrored: false }
  expect hat.plain.views[:left] == [seam, Shape { ..seam, is_mirrored: true }]
  expect hat.plain.views[:front][2].path == "M-10 80 a10 5 0 1 0 20 0 a10 5 0 1 0 -20 0Z"

  lowered = hat.alternates["lowered"].views
  expect lowered[:front][0].path == "M-4 1 h8 v9 h-8Z"
  expect lowered[:back].is_empty() and not lowered.has(:left)
}

test "a file is split into its items, each of which keeps its own text" {
  items = read_items("item AAAA One\nslot top\n\nitem BBBB Two\nslot feet\nretired\n")
  expect items.map(item => item.is_retired) == [false, true]
  expect items[0].source == "item AAAA One\nslot top"
}

test "a layer that's named again is added to" {
  lowered = read_item("{cowl}\nlayer hat as lowered\nleft: nothing").layers[0].alternates["lowered"]
  expect lowered.views.keys() == [:front, :back, :left]
}

fn complaint(source: Str) -> Text {
  _ = read_item(source) catch bad { return "{bad.number}: {bad.message}" }
  "none"
}

test "a mistake is reported with its line" {
  expect complaint("").starts_with("1: Start with")
  expect complaint("item hat Hat").starts_with("1: Start with")
  expect complaint("item XHAT Hat").starts_with("1: Give the item a slot")
  cases = [
    ("slot nose", "3: “nose” isn't a slot"),
    ("hide", "3: Name a part"),
    ("swap hair", "3: Write a swap"),
    ("swap hair for a\nswap hair for b", "4: This item already swaps hair."),
    ("rule hat over hat", "3: A part can't go over itself."),
    ("rule hat beside hair", "3: Write a rule"),
    ("rule hat over hair facing", "3: Name a facing"),
    ("front: dye M0 0", "3: Put a “layer” line"),
    ("layer hat\ntop: dye M0 0", "4: “top” isn't a facing"),
    ("layer hat\nall: red M0 0", "4: “red” isn't a paint"),
    ("layer hat\nall: dye oval 0 0 9223372036854775807 1", "4: “9223372036854775807” should be"),
    ("layer hat\nall: dye M0 0\"><script>", "4: End a shape"),
  ]
  for (lines, start) in cases {
    expect complaint("item XHAT Hat\nslot head\n{lines}").starts_with(start)
  }
}

test "half-typed text is read, or else a line that it has is blamed" {
  for size in 1..cowl.size {
    typed = cowl.first_bytes(size)
    _ = read_item(typed) catch bad { expect 1 <= bad.number <= typed.lines().size }
  }
}
