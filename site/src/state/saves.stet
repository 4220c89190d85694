// The items and rules that the artist has saved in this browser, laid over an older page's.
import storage
import ../rules/item { Item }
import ../rules/layers/rulebook { Rulebook }
import ../rules/tag { Tag }
import ../rules/workshop/restocking { SavedItems, keep, take_back }
import ./older_saves

// `:unsent` outlasts a crash, and comes back a moment after the page opens. So nothing may be
// written there just because the page has opened, or it could replace what's on its way back.
live item_slot = storage.slot("items", SavedItems {}, area: :unsent, shows_notice: false)
live rule_slot = storage.slot("rules", older_saves.rulebook else Rulebook {}, area: :unsent)

pub live items = @item_slot.value.over(older_saves.items)
pub live rulebook = @rule_slot.value

pub fn text_of(tag: Tag) -> Text? { @items.sources.get(tag) }

// `blocked` means that what's saved under the item's tag isn't what the artist has seen, and
// `failed` that the browser wouldn't keep it. Neither changes the wardrobe.
pub type Outcome = saved | blocked | failed

pub fn save_item(item: Item, seen: Text?) -> Outcome {
  older_saves.read_items_again()
  older = older_saves.items
  if not @item_slot.change(it => keep(edit it, older, item, seen)) { return :blocked }

  // A backup mustn't take the room that a save needs.
  if @item_slot.has_failed {
    older_saves.free_up_room()
    store_items_again()
  }

  // Otherwise the item would stay on the racks, and be stored along with the next one.
  if @item_slot.has_failed {
    @item_slot.change(it => take_back(edit it, older, item.tag, seen))
    return :failed
  }

  back_up_older_saves()
  :saved
}

// A slot holds on to a change that it couldn't store, and tries it again along with the next. So a
// change that changes nothing is the way to retry.
fn store_items_again() {
  @item_slot.change(_ => {})
}

pub fn change_rules(make_change: pure fn(edit Rulebook)) {
  @rule_slot.change(make_change)
  back_up_older_saves()
}

// The older page's rules need no backup of their own, since the whole rulebook is saved as one.
fn back_up_older_saves() {
  older_saves.back_up_items()
  @rule_slot.read_again()
  if @rule_slot.found is none and older_saves.rulebook is some(older) { @rule_slot.set(older) }
}
