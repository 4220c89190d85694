// Reads items from the plain text that both the wardrobe's files and the workshop use.
//
//     item HOOD Hood
//     slot head
//     dye moss
//     hide ears
//     swap back_hair for tucked
//     rule mantle over cloak pack facing back
//     never with RUFF
//     layer hat
//       front back: dye oval 0 84 48 46
import ../dyes { Dye }
import ../item { Art, BadLine, Item, Layer, Relation, Rule }
import ../rig { Facing, Part, Slot }
import ../tag { Tag }
import ./id_line { read_id_line }
import ./mistake { Mistake, not_one_of }
import ./shape_text { read_shapes }
import ./text_line { without_comment }

// The art under one `layer` line, which may serve several parts and versions.
data LayerBlock { parts: List<Part>, versions: List<Text>, art: Art = Art {} }

data ItemSoFar { item: Item, slot: Slot? = none, blocks: List<LayerBlock> = [] }

// Each item in a file starts at its `item` line.
pub fn read_items(text: Str) -> List<Item> {
  var sources = List<Text>()
  for line in text.lines() {
    if line.starts_with("item ") or sources.is_empty() { sources.push("") }
    sources[sources.size - 1].add("{line}\n")
  }

  sources.map(source => read_item(source.trim()))
}

pub fn read_item(source: Str) -> Item {
  claim if succeeds { result.source == source }

  var so_far: ItemSoFar? = none
  for index, line in source.lines() {
    meant = without_comment(line)
    if meant.is_blank() { continue }
    read_line(edit so_far, meant, index + 1) catch mistake {
      fail BadLine { number: index + 1, message: mistake.message }
    }
  }

  finished = so_far else fail BadLine { number: 1, message: heading_help }
  slot = finished.slot
    else fail BadLine { number: 1, message: "Give the item a slot, as in “slot head”." }
  Item { ..finished.item, slot, layers: layers_of(finished.blocks), source }
}

const heading_help = "Start with “item”, a tag of four capitals and a name, as in “item HOOD Hood”."

// `line` has lost its comment, so a colon can only be a shape's, or else part of the item's name.
fn read_line(edit so_far: ItemSoFar?, line: Str, number: Size) {
  if edit so_far is some(begun) {
    match line.cut(':') {
      (views, some(shape)) => begun.draw(views, shape, number)
      (_, none) => begun.declare(line.words().list())
    }
  } else {
    so_far = ItemSoFar { item: read_heading(line.words().list()) }
  }
}

fn read_heading(words: [Str]) -> Item {
  ["item", word, _, ..] = words else fail Mistake { message: heading_help }
  tag = Tag.of(word) else fail Mistake { message: heading_help }
  Item { tag, name: words[2..].join(" "), slot: :top, dye: :linen }
}

fn ItemSoFar.declare(edit self, words: [Str]) {
  match words {
    ["slot", word] =>
      @slot = Slot.from_name(word) else fail not_one_of(word, "slot", Slot.all.map(it => it.name))
    ["dye", word] =>
      @item.dye = Dye.from_name(word) else fail not_one_of(word, "dye", Dye.all.map(it => it.name))
    ["hide", ..] => @item.hides += read_parts(words[1..])
    ["swap", ..] => @add_swap(words[1..])
    ["rule", ..] => {
      rule = read_rule(words[1..])
      if not @item.rules.has(rule) { @item.rules.push(rule) }
    }
    ["never", ..] => @add_never_with(words[1..])
    ["layer", ..] => @begin_layer(words[1..])
    ["retired"] => @item.is_retired = true
    ["id", ..] => if read_id_line(words, @item.tag) is some(line) {
      if (@item.id_line else line) != line {
        fail Mistake { message: "This text has the ids of two different items." }
      }

      @item.id_line = line
    }
    else => fail Mistake {
      message: "Expected slot, dye, hide, swap, rule, never with, layer, retired, or a shape such as “front: dye oval 0 80 9 9”.",
    }
  }
}

fn ItemSoFar.add_swap(edit self, words: [Str]) {
  (parts, [alternate]) = split_at_word(words, "for")
    else fail Mistake { message: "Write a swap as “swap back_hair for tucked”." }
  if alternate == "plain" {
    fail Mistake { message: "“plain” is the usual art, and not an alternate." }
  }

  for part in read_parts(parts) {
    if @item.swaps.has(part) {
      fail Mistake { message: "This item already swaps {part.name}." }
    }

    @item.swaps[part] = alternate
  }
}

fn ItemSoFar.add_never_with(edit self, words: [Str]) {
  ["with", _, ..] = words
    else fail Mistake { message: "Write “never with” and a tag or more, as in “never with RUFF”." }
  for word in words[1..] {
    tag = Tag.of(word)
      else fail Mistake { message: "“{word}” isn't a tag. A tag is four capitals, such as RUFF." }
    if tag == @item.tag { fail Mistake { message: "{tag} is this item's own tag." } }
    if not @item.never_with.has(tag) { @item.never_with.push(tag) }
  }
}

fn read_rule(words: [Str]) -> Rule {
  help = Mistake {
    message: "Write a rule as “rule drape under left_arm”, and perhaps add “facing front”.",
  }

  (terms, views) = split_at_word(words, "facing")
  [subject, verb, _, ..] = terms else fail help
  relation = Relation.from_name(verb) else fail help
  (part, others) = (read_part(subject), read_parts(terms[2..]))
  if others.has(part) { fail Mistake { message: "A part can't go {verb} itself." } }
  Rule {
    part,
    relation,
    others,
    facings: if words.has("facing") { read_facings(views) } else { Facing.all },
  }
}

fn ItemSoFar.begin_layer(edit self, words: [Str]) {
  (part_words, version_words) = split_at_word(words, "as")
  parts = read_parts(part_words)
  versions: List<Text> = if version_words.is_empty() {
    ["plain"]
  } else {
    version_words.map(word => "{word}")
  }

  @blocks.push(LayerBlock { parts, versions })
}

fn ItemSoFar.draw(edit self, views: Str, shape: Str, number: Size) {
  if @blocks.is_empty() {
    fail Mistake { message: "Put a “layer” line above the first shape." }
  }

  facings = read_facings(views.words().list())
  shapes = read_shapes(shape.words().list())
  if @item.broken_path is none and shapes.path_flaw is some(flaw) {
    @item.broken_path = BadLine { number, message: flaw.message }
  }

  for facing in facings {
    @blocks[@blocks.size - 1].art.views.get_or_insert(facing, []).extend(shapes.list)
  }
}

fn layers_of(blocks: [LayerBlock]) -> List<Layer> {
  blank = Frozen.of(Art {})
  var layers = Map<Part, Layer>()
  for block in blocks {
    for part in block.parts {
      edit layer = layers.get_or_insert(part, Layer { part, plain: blank })
      for version in block.versions {
        edit art = if version == "plain" {
          layer.plain
        } else {
          layer.alternates.get_or_insert(version, blank)
        }

        art = overlaid(art, block.art)
      }
    }
  }

  layers.values()
}

// A layer may be named again further down, to add to it.
fn overlaid(first: Frozen<Art>, second: Art) -> Frozen<Art> {
  var views = first.views
  for facing, shapes in second.views { views.get_or_insert(facing, []).extend(shapes) }
  Frozen.of(Art { views })
}

fn read_facings(words: [Str]) -> List<Facing> {
  names: List<Str> = ["front", "right", "back", "left", "side", "all"]
  if words.is_empty() { fail Mistake { message: "Name a facing, such as “front”." } }
  if words.first_where(word => not names.has(word)) is some(word) {
    fail not_one_of(word, "facing", names)
  }

  Facing.all.filter(
    facing => words.has(facing.name)
      or words.has("all")
      or (words.has("side") and facing is :left | :right)
  )
}

fn read_parts(words: [Str]) -> List<Part> {
  if words.is_empty() { fail Mistake { message: "Name a part, such as “hat”." } }
  words.map(read_part)
}

fn read_part(word: Str) -> Part {
  Part.from_name(word) else fail not_one_of(word, "part", Part.all.map(it => it.name))
}

fn split_at_word(words: [Str], divider: Str) -> ([Str], [Str]) {
  at = words.find(divider) else return (words, words[..0])
  (words[..at], words[at + 1..])
}
