// What a browser holds from an older page, which saved in the area `:local`. That's only ever read.
// A crash can take the last minute of it, so this page keeps a backup of the items.
import storage
import ../rules/layers/rulebook { Rulebook }
import ../rules/workshop/restocking { SavedItems }

live originals = storage.slot("items", SavedItems {})
live backup = storage.slot("spare items", SavedItems {}, area: :unsent, shows_notice: false)
live rules = storage.slot("rules", Rulebook {})

// The originals come first, since a tab that has the older page may still be revising them.
pub live items = @originals.value.over(@backup.value)
pub live rulebook = @rules.found

pub fn read_items_again() { @originals.read_again() }

pub fn back_up_items() {
  if @items != @backup.value { @backup.set(@items) }
}

// The backup keeps just the texts whose originals a crash has taken.
pub fn free_up_room() {
  texts = @originals.value.sources
  @backup.change(it => it.sources.retain((tag, _) => not texts.has(tag)))
}
