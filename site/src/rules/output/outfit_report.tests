import ../item { Item, Rule }
import ../layers/rulebook { RuleId, Rulebook }
import ../samples { hair_swapper, hood, long_hair, pieces_of, sample }

fn sections_of(items: [Item], rulebook: Rulebook) -> List<Text> {
  pieces = pieces_of(items)
  figure = Figure { skin: :sand, pieces, rulings: rulebook.rulings(pieces) }
  OutfitReport(Outfit {}, Wardrobe(), figure).as_text().split_text("\n\n").list().map(it => "{it}")
}

const cloak_on_top = Rule { part: :cloak, relation: :over, others: [:pack], facings: [:front] }
const pack_on_top = Rule { ..cloak_on_top, relation: :under }

test "the text names both kinds of contradiction, and gives a loop's layers no numbers" {
  items = [
    long_hair(),
    hood(),
    hair_swapper("RUFF", :neck, "pinned"),
    sample("CAPE", :cloak, [:cloak, :pack, :collar]),
  ]
  sections = sections_of(items, Rulebook { added: [cloak_on_top, pack_on_top] })
  expect sections[1] == """
    Contradictions:
      Your rule puts cloak over pack. Your rule puts cloak under pack. (front)
      HOOD wants “LONG: back hair” tucked. RUFF wants “LONG: back hair” pinned. (all directions)
    """
  expect sections[2] == "Missing alternates: none"
  expect sections[4] == """
    Layers facing front, from back to front:
       ?. CAPE: pack (CONTRADICTED)
       ?. CAPE: cloak (CONTRADICTED)
       3. LONG: back hair (CONTRADICTED)
       4. CAPE: collar
    """
}

test "the text says which rule was switched off to settle a contradiction" {
  var rulebook = Rulebook { added: [cloak_on_top, pack_on_top] }
  rulebook.switch(RuleId { owner: none, rule: cloak_on_top }, false)
  expect sections_of([sample("CAPE", :cloak, [:cloak, :pack])], rulebook)[1..6] == [
    "Contradictions: none",
    "Missing alternates: none",
    "Rules added:\n  Your rule puts cloak under pack, facing front.",
    "Rules switched off:\n  Your rule puts cloak over pack, facing front.",
    "Layers facing front, from back to front:\n   1. CAPE: cloak\n   2. CAPE: pack",
  ]
}
