// The wardrobe and the rules that the studio works with. The artist's changes to them are kept in
// this browser.
import storage
import ../catalog
import ../rules/figure { Figure, dress }
import ../rules/item { Item, Rule }
import ../rules/wardrobe { Wardrobe }
import ../rules/outfit { Outfit, Tag }
import ../rules/rulebook { RuleId, Rulebook }
import ../rules/restocking { SavedItems, keep, restock }

// The page used to save in `:local`. What's there is only read, and later saves lie over it.
live local_items = storage.slot("items", SavedItems {})
live local_rules = storage.slot("rules", Rulebook {})

// `:unsent` outlasts a crash, and comes back a moment after the page opens. So nothing may be
// written there just because the page has opened, or it could replace what's on its way back.
live saved_items = storage.slot("items", SavedItems {}, area: :unsent, shows_notice: false)
live saved_rules = storage.slot("rules", @local_rules.value, area: :unsent)
live spare_items = storage.slot("spare items", SavedItems {}, area: :unsent, shows_notice: false)

live older_items = @local_items.value.over(@spare_items.value)
live all_items = @saved_items.value.over(@older_items)

// Nothing says that a crash has taken nothing, so this goes by the clock.
pub var may_be_recovering = true

task allow_for_recovery {
  await sleep(1s)
  @may_be_recovering = false
}

pub live body = catalog.body()
pub live stock = catalog.stock()
live restocked = restock(@stock, @all_items)
pub live wardrobe = @restocked.wardrobe
pub live unreadable_tags = @restocked.unreadable_tags
pub live rulebook = @saved_rules.value

pub fn figure_in(outfit: Outfit) -> Figure { figure_from(@wardrobe, outfit) }

pub fn figure_from(source: Wardrobe, outfit: Outfit) -> Figure {
  dress(@body, outfit, source, @saved_rules.value)
}

pub fn saved_text(tag: Tag) -> Text? { @all_items.sources.get(tag) }

// `blocked` means that what's saved under the item's tag isn't what the artist has seen, and
// `failed` that the browser wouldn't keep it. Neither changes the wardrobe.
pub type Saving = saved | blocked | failed

pub fn save_item(item: Item, seen: Text?) -> Saving {
  @local_items.read_again()
  older = @older_items
  if not @saved_items.change(it => keep(edit it, older, item, seen)) { return :blocked }
  if @saved_items.has_failed { retry_without_spares() }
  if not @saved_items.has_failed {
    copy_older_saves()
    return :saved
  }

  // A slot holds on to a change that it couldn't store, and would store it along with the next.
  @saved_items.change(it => match seen {
    some(text) if older.sources.get(item.tag) != text => it.sources[item.tag] = copy text
    else => {
      _ = it.sources.swap_remove(item.tag)
      _ = it.ids.swap_remove(item.tag)
    }
  })

  :failed
}

pub fn add_rule(rule: Rule) { change_rules(it => it.add(rule)) }

pub fn remove_rule(rule: Rule) { change_rules(it => it.remove(rule)) }

pub fn switch_rule(id: RuleId, is_on: Bool) { change_rules(it => it.switch(id, is_on)) }

fn change_rules(make_change: pure fn(edit Rulebook)) {
  @saved_rules.change(make_change)
  copy_older_saves()
}

// What the older page saved in its last minute may not be on disk yet.
fn copy_older_saves() {
  if @older_items != @spare_items.value { @spare_items.set(@older_items) }
  @saved_rules.read_again()
  if @saved_rules.found is none and @local_rules.found is some(rules) { @saved_rules.set(rules) }
}

// A second copy of an item mustn't take the room that a save needs.
fn retry_without_spares() {
  local = @local_items.value
  @spare_items.change(it => it.sources.retain((tag, _) => not local.sources.has(tag)))
  @saved_items.change(_ => {})
}
