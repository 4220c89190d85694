import ../item { Shape }

const cowl = """
  # A comment may come first.
  item COWL Monk's cowl
  slot head
  dye walnut
  hide ears
  swap hair back_hair for tucked
  rule mantle over cloak pack facing back side
  never with RUFF QUIV
  layer hat
    front side: pair dark line 2 M1 2 L3 4
    front: dye oval 0 80 10 5
  layer hat mantle as lowered
    front: skin tint box -4 1 8 9
    back: nothing
  """

test "an item is read with its effects and its art" {
  item = read_item(cowl)
  expect (item.tag, item.name, item.slot, item.dye) == ("COWL", "Monk's cowl", :head, :walnut)
  expect item.hides == [:ears] and item.swaps.keys() == [:hair, :back_hair]
  expect item.rules == [
    Rule {
      part: :mantle,
      relation: :over,
      others: [:cloak, :pack],
      facings: [:right, :back, :left],
    },
  ]
  expect item.layers.map(layer => layer.part) == [:hat, :mantle]

  hat = item.layers[0]
  seam = Shape { paint: :dark, brush: :line(2), path: "M1 2 L3 4", is_mirrored: false }
  expect hat.plain.views[:left] == [seam, Shape { ..seam, is_mirrored: true }]
  expect hat.plain.views[:front][2].path == "M-10 80 a10 5 0 1 0 20 0 a10 5 0 1 0 -20 0Z"

  lowered = hat.alternates["lowered"].views
  expect lowered[:front][0].path == "M-4 1 h8 v9 h-8Z"
  expect lowered[:back].is_empty() and not lowered.has(:left)
}

test "a file is split into its items, each of which keeps its own text" {
  items = read_items("item AAAA One\nslot top\n\nitem BBBB Two\nslot feet\nretired\n")
  expect items.map(item => item.is_retired) == [false, true]
  expect items[0].source == "item AAAA One\nslot top"
}

test "a layer that's named again is added to" {
  lowered = read_item("{cowl}\nlayer hat as lowered\nleft: nothing").layers[0].alternates["lowered"]
  expect lowered.views.keys() == [:front, :back, :left]
}

test "“never with” lines add up, and a tag counts once" {
  expect read_item(cowl).never_with == ["RUFF", "QUIV"]
  expect read_item("{cowl}\n  never  with XCOL RUFF XCOL").never_with == ["RUFF", "QUIV", "XCOL"]
}

test "the words of a comment aren't alternates" {
  heading = "layer hair as flattened # tucked is still to do"
  item = read_item("item XBOB Bob\nslot hair\n{heading}\nall: dye oval 0 60 30 9")
  expect item.layers[0].alternates.keys() == ["flattened"]
}

test "a comment on a layer line may have a colon" {
  comment = each("# TODO: redraw the brim", "# see https://example.com/brim")
  commented = cowl.replace("layer hat\n", "layer hat {comment}\n")
  expect commented != cowl and read_item(commented).layers == read_item(cowl).layers
}

test "a comment at the end of a line is refused, or else changes nothing but the name" {
  comment =
    each("#", "# tucked", "#like plain", "# hair as tucked", "# facing front", "# all: nothing")
  var lines: List<Text> = cowl.lines().map(line => "{line}")
  lines[each(0..lines.size)] += " {comment}"
  item = read_item(lines.join("\n")) catch _ { return }
  wanted = read_item(cowl)
  expect Item { ..item, name: wanted.name, source: wanted.source } == wanted
}

// These mean something elsewhere in an item's text.
const loaded_words = [
  ":", " ", " ", "#", "as", "layer", "hair", "front", "nothing", "dye M0 0", "id",
]

test "a layer line's comment may say anything, and changes nothing" (picks: List<u8>, more: Text) {
  comment = picks.map(pick => loaded_words[pick % loaded_words.size]).join("") + more
  commented = cowl.lines().map(line => {
    if line.starts_with("layer") { "{line} #{comment.replace("\n", "")}" } else { "{line}" }
  })

  expect Item { ..read_item(commented.join("\n")), source: cowl } == read_item(cowl)
}

// Such texts may have been saved, and codes rely on their staying readable.
test "the name of an item or of an alternate may have a #" {
  item = read_item("item XCAP Cap #2\nslot head\nswap hair for #1\nlayer hat as #1\nall: nothing")
  expect item.name == "Cap #2" and item.swaps[:hair] == "#1"
  expect item.layers[0].alternates.keys() == ["#1"]
}

fn complaint(source: Str) -> Text {
  _ = read_item(source) catch bad { return "{bad.number}: {bad.message}" }
  "none"
}

test "a mistake is reported with its line" {
  expect complaint("").starts_with("1: Start with")
  expect complaint("item hat Hat").starts_with("1: Start with")
  expect complaint("item XHAT Hat").starts_with("1: Give the item a slot")
  cases = [
    ("slot nose", "3: “nose” isn't a slot"),
    ("hide", "3: Name a part"),
    ("swap hair", "3: Write a swap"),
    ("swap hair for a\nswap hair for b", "4: This item already swaps hair."),
    ("rule hat over hat", "3: A part can't go over itself."),
    ("rule hat beside hair", "3: Write a rule"),
    ("rule hat over hair facing", "3: Name a facing"),
    ("never with", "3: Write “never with” and a tag"),
    ("never RUFF QUIV", "3: Write “never with” and a tag"),
    ("never with RUFF Quiv", "3: “Quiv” isn't a tag."),
    ("never with RUFF\nnever with QUIV XHAT", "4: XHAT is this item's own tag."),
    ("front: dye M0 0", "3: Put a “layer” line"),
    ("layer hat\nlayer hat as a:b # c", "4: “layer” isn't a facing"),
    ("layer hat\ntop: dye M0 0", "4: “top” isn't a facing"),
    ("layer hat\nall: red M0 0", "4: “red” isn't a paint"),
    ("layer hat\nall: dye oval 0 0 9223372036854775807 1", "4: “9223372036854775807” should be"),
    ("layer hat\nall: dye M0 0\"><script>", "4: In this path, “\"” isn't a command"),
    ("layer hat\nall: dye", "4: End a shape"),
    ("layer hat\nall: dye oval 0 0 9", "4: End a shape"),
    ("layer hat\nall: dye L0 0 9 9", "4: “L0” doesn't start a shape. End a shape"),
    ("layer hat\nall: dye moss box 0 0 9 9", "4: “moss” doesn't start a shape."),
  ]
  for (lines, start) in cases {
    expect complaint("item XHAT Hat\nslot head\n{lines}").starts_with(start)
  }
}

test "half-typed text is read, or else a line that it has is blamed" {
  for size in 1..cowl.size {
    typed = cowl.first_bytes(size)
    _ = read_item(typed) catch bad { expect 1 <= bad.number <= typed.lines().size }
  }
}

// All that's proved of hiding, swapping and rules starts from what the reader makes of a text.
table FewParts | part: Part {
  hat          | :hat
  hair         | :hair
  ears         | :ears
}

type Version = plain | tucked | pinned

table FacingWord | word: Str | facings: [Facing] {
  front          | "front"   | [:front]
  right          | "right"   | [:right]
  back           | "back"    | [:back]
  left           | "left"    | [:left]
  side           | "side"    | [:right, :left]
  everywhere     | "all"     | [:front, :right, :back, :left]
}

type Line =
  | hide(FewParts)
  | swap(FewParts, is_pinned: Bool)
  | rule(FewParts, Relation, FacingWord?)
  | layer(FewParts, FewParts?, Version, Version?)
  | draw(FacingWord, FacingWord?, is_nothing: Bool)
  | never_with(is_ruff: Bool)
  | comment

test "an item has just the effects and the art that its lines give it" (lines: List<Line>) {
  var text = "item XHAT Hat\nslot head\nlayer hat"
  var hides = List<Part>(), swaps = Map<Part, Text>(), rules = List<Rule>()
  var never_with = List<Tag>()
  var parts: List<Part> = [:hat], versions: List<Version> = [:plain]
  var paths = Map<(Part, Text, Facing), List<Text>>()
  for number, line in lines {
    match line {
      :hide(few) => {
        text += "\nhide {few.name}"
        hides.push(few.part)
      }
      :swap(few, is_pinned) => if not swaps.has(few.part) {
        swaps[few.part] = if is_pinned { "pinned" } else { "tucked" }
        text += "\nswap {few.name} for {swaps[few.part]}"
      }
      :rule(few, relation, word) => {
        text += "\nrule {few.name} {relation.name} cloak pack"
        if word is some(given) { text += " facing {given.word}" }
        facings = (word else FacingWord.everywhere).facings
        rule = Rule { part: few.part, relation, others: [:cloak, :pack], facings }
        if not rules.has(rule) { rules.push(rule) }
      }
      :layer(few, second, version, second_version) => {
        parts = one_or_two(few, second).map(it => it.part)
        versions = one_or_two(version, second_version)
        text += "\nlayer {parts.map(it => it.name).join(" ")}"
        if versions != [:plain] { text += " as {versions.map(it => it.name).join(" ")}" }
      }
      :draw(word, second, is_nothing) => {
        words = one_or_two(word, second)
        shape: Text = if is_nothing { "nothing" } else { "dye M{number} 0" }
        text += "\n  {words.map(it => it.word).join(" ")}: {shape}"
        for facing in Facing.all {
          if not words.any(it => it.facings.has(facing)) { continue }
          for part in parts {
            for version in versions {
              edit drawn = paths.get_or_insert((part, version.name, facing), [])
              if not is_nothing { drawn.push("M{number} 0") }
            }
          }
        }
      }
      :never_with(is_ruff) => {
        tag: Tag = if is_ruff { "RUFF" } else { "QUIV" }
        text += "\nnever with {tag}"
        if not never_with.has(tag) { never_with.push(tag) }
      }
      :comment => text += "\n  # all: nothing"
    }
  }

  item = read_item(text)
  expect (item.hides, item.swaps, item.rules, item.never_with) == (hides, swaps, rules, never_with)
  expect paths_of(item) == paths
  expect Set.of(item.layers.map(layer => layer.part)).size == item.layers.size
}

fn one_or_two<T: Equal + Copy>(first: T, second: T?) -> List<T> {
  if second is some(other) and other != first { [first, other] } else { [first] }
}

// A direction that doesn't count as drawn has no entry.
fn paths_of(item: Item) -> Map<(Part, Text, Facing), List<Text>> {
  var paths = Map<(Part, Text, Facing), List<Text>>()
  for layer in item.layers {
    var versions = layer.alternates
    versions["plain"] = layer.plain
    for version, art in versions {
      for facing, shapes in art.views {
        paths[(layer.part, version, facing)] = shapes.map(shape => shape.path)
      }
    }
  }

  paths
}
