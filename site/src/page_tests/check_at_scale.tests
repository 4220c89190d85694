// Check wardrobe with hundreds of items. test/large_wardrobes.mjs times it.
import test_tabs { BrowserTab, css, open_tab }
import ../app
import ../catalog
import ../rules/check/results { CheckResults }
import ../rules/check/search { CheckSearch }
import ../rules/layers/rulebook { Rulebook }
import ../rules/workshop/restocking { SavedItems, restock }
import ./helpers/steps { check_rows, check_wardrobe }
import ./helpers/stored { plant_items }

fn tag_for(number: Int) -> Text {
  "X{[number / 676, number / 26 % 26, number % 26].map(it => "{Char('A' + u8(it))}").join("")}"
}

// Seven more of each built-in item.
fn copies() -> SavedItems {
  var saved = SavedItems {}
  for _, item in catalog.stock().items {
    for number in 2..=8 {
      tag = tag_for(saved.sources.size)
      saved.sources[tag] =
        item.source.replace("item {item.tag} {item.name}", "item {tag} {item.name} {number}")
    }
  }

  saved
}

fn tab_with(saved: SavedItems) -> BrowserTab {
  tab = open_tab("/")
  plant_items(tab, saved.sources.values())
  tab.reload()
  tab
}

test "eight of each item give 56 drawings, 64 disputes, and a loop for each rule that's in one" {
  wardrobe = restock(catalog.stock(), copies()).wardrobe
  expect wardrobe.items.size == 344
  var search = CheckSearch(catalog.body(), wardrobe, Rulebook {}), results = CheckResults()
  while not results.is_complete { results.add(search.advance()) }
  var authors = Set<Text>(), hairstyles = List<Size>(), drawings = 0
  for problem in results.problems() {
    match problem.fault {
      :rule_loop(steps) => authors.extend(steps.map(step => step.ruling.author))
      :dispute(dispute) => hairstyles.push(dispute.owners.size)
      :gap(_, _) => drawings += 1
    }
  }

  expect drawings == 56 and hairstyles == List.filled(64, 32) and authors.size == 40
  for name in ["Fur cloak", "Quiver", "Tabard", "Sash", "Long scarf"] {
    expect authors.count(author => author.starts_with(name)) == 8
  }
}

test "a search finds the last of the many items that a row names" with test_tabs {
  set_time_limit(180s)
  tab = tab_with(copies())
  expect check_wardrobe(tab).ends_with("contradictions and 56 drawings to make.")
  tab.type(css("dialog input[type=search]"), "Big curls 8")
  expect check_rows(tab).size == 25 and check_rows(tab).all(row => row.contains("and Big curls 8."))
}

test "hundreds of pairs are all named, and leave the list in sight" with test_tabs {
  set_time_limit(180s)
  var saved = copies()
  saved.sources["HOOD"] =
    "{catalog.stock().items["HOOD"].source}\nnever with {saved.sources.keys().join(" ")}"
  tab = tab_with(saved)
  tab.resize(1280, 800)
  _ = check_wardrobe(tab)
  expect tab.texts(css(".left-out p"))[0].split(';').list().size == 301
  expect tab.bounding_box(css("tbody tr:first-child")).y < 500.0
}
