// What the check left out, and which of the artist's own rules it went by.
import ../item { Item }
import ../layers/fitting { Piece }
import ../layers/rulebook { Rulebook, Ruling, added_among, switched_off_among }
import ../pairs { pairs_among }
import ../problems/problem { Named, named, names_of }
import ../problems/wording { in_words, ruling_sentence }
import ../wardrobe { Wardrobe }
import ./pool { in_check_order }

pub data CheckScope {
  retired: List<Named>,
  switched_off: List<Ruling>,
  never_together: List<(Named, Named)>,
  added: List<Ruling>,
}

pub fn CheckScope.new(body: Frozen<Item>, wardrobe: Wardrobe, rulebook: Rulebook) -> CheckScope {
  items = in_check_order(wardrobe)
  rulings = rulebook.rulings((items + [body]).map(item => Piece { item, dye: item.dye }))
  CheckScope {
    retired: items.filter(item => item.is_retired).map(named),
    switched_off: switched_off_among(rulings),
    never_together: pairs_among(items).map(((a, b)) => (named(items[a]), named(items[b]))),
    added: added_among(rulings),
  }
}

pub fn CheckScope.sentences(self) -> List<Text> {
  var sentences = List<Text>()
  if not @retired.is_empty() {
    sentences.push("Left out as retired: {in_words(names_of(@retired))}.")
  }

  if not @switched_off.is_empty() {
    sentences.push("Left out as switched off: {@switched_off.map(ruling_sentence).join(" ")}")
  }

  if not @never_together.is_empty() {
    sentences.push(
      "Left out as never worn together: {@never_together.map(pair_in_words).join("; ")}."
    )
  }

  if sentences.is_empty() { ["Nothing is left out."] } else { sentences }
}

pub fn pair_in_words(pair: (Named, Named)) -> Text { "{pair.0.name} with {pair.1.name}" }
