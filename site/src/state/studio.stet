// The wardrobe and the rules that the studio works with. The artist's changes to them are kept in
// this browser.
import storage
import ../catalog
import ../rules/figure { Figure, dress }
import ../rules/item { Item, Rule }
import ../rules/wardrobe { Wardrobe }
import ../rules/outfit { Outfit, Tag }
import ../rules/rulebook { RuleId, Rulebook }
import ../rules/restocking { SavedItems, keep, restock }

// The page used to save in `:local`. What's there is only read, and later saves lie over it.
live older_items = storage.slot("items", SavedItems {})
live older_rules = storage.slot("rules", Rulebook {})

// `:unsent` outlasts a crash, and comes back a moment after the page opens. So nothing may be
// written there just because the page has opened, or it could replace what's on its way back.
live saved_items = storage.slot("items", SavedItems {}, area: :unsent, shows_notice: false)
live saved_rules = storage.slot("rules", @older_rules.value, area: :unsent)
live all_items = @saved_items.value.over(@older_items.value)

pub live body = catalog.body()
pub live stock = catalog.stock()
live restocked = restock(@stock, @all_items)
pub live wardrobe = @restocked.wardrobe
pub live unreadable_tags = @restocked.unreadable_tags
pub live rulebook = @saved_rules.value

pub fn figure_in(outfit: Outfit) -> Figure { figure_from(@wardrobe, outfit) }

pub fn figure_from(source: Wardrobe, outfit: Outfit) -> Figure {
  dress(@body, outfit, source, @saved_rules.value)
}

pub fn saved_text(tag: Tag) -> Text? { @all_items.sources.get(tag) }

// `blocked` means that what's saved under the item's tag isn't what the artist has seen, and
// `failed` that the browser wouldn't keep it. Neither changes the wardrobe.
pub type Saving = saved | blocked | failed

pub fn save_item(item: Item, seen: Text?) -> Saving {
  @older_items.read_again()
  older = @older_items.value
  if not @saved_items.change(it => keep(edit it, older, item, seen)) { return :blocked }
  if not @saved_items.has_failed { return :saved }

  // A slot holds on to a change that it couldn't store, and would store it along with the next.
  @saved_items.change(it => match seen {
    some(text) if older.sources.get(item.tag) != text => it.sources[item.tag] = copy text
    else => {
      _ = it.sources.swap_remove(item.tag)
      _ = it.ids.swap_remove(item.tag)
    }
  })

  :failed
}

pub fn add_rule(rule: Rule) { @saved_rules.change(it => it.add(rule)) }

pub fn remove_rule(rule: Rule) { @saved_rules.change(it => it.remove(rule)) }

pub fn switch_rule(id: RuleId, is_on: Bool) { @saved_rules.change(it => it.switch(id, is_on)) }
