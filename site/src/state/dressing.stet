// The outfit that's on the figure.
import storage
import extra/undo
import widgets/toasts
import ../examples
import ../rules/codes/share_code
import ../rules/dyes { Dye, Skin }
import ../rules/item { Item }
import ../rules/outfit { Outfit }
import ../rules/pairs { slots_paired_with, with_item_on }
import ../rules/problems/outfit_problem { find_problems }
import ../rules/problems/wording { in_words }
import ../rules/rig { Slot }
import ../rules/surprise { surprise }
import ./studio

// This is only read when the page opens, so that two tabs can show two outfits.
live last_code = storage.slot("outfit", examples.all[0].code)

pub var outfit = share_code.decode(@last_code.value, studio.wardrobe) catch _ { Outfit {} }
pub var history = undo.History<Outfit>.new()

pub live code = share_code.encode(@outfit, studio.wardrobe)
pub live figure = studio.figure_in(@outfit)
pub live stacks = @figure.stacks()
pub live problems = find_problems(@stacks)

pub fn is_worn(item: Item) -> Bool { @outfit.wears(item) }

pub fn put_on(item: Item) {
  names = slots_paired_with(item, @outfit, studio.wardrobe)
    .filter_map(slot => studio.wardrobe.item_in(@outfit, slot)?.name)
  wear(with_item_on(item, @outfit, studio.wardrobe))
  if not names.is_empty() {
    verb = if names.size == 1 { "is" } else { "are" }
    toasts.show("Took off {in_words(names)}, which {verb} never worn with {item.name}.")
  }
}

pub fn take_off(slot: Slot) { change(it => it.take_off(slot)) }

pub fn set_dye(slot: Slot, dye: Dye) {
  change(it => if edit it.worn.get(slot) is some(worn) { worn.dye = dye })
}

pub fn set_skin(skin: Skin) { change(it => it.skin = skin) }

pub fn wear(outfit: Outfit) { change(it => it = outfit) }

// This is a step for Undo even if the outfit is already on, so one Undo never goes further back.
pub fn try_on(outfit: Outfit) {
  if outfit == @outfit { @history.record(outfit) } else { wear(outfit) }
}

pub fn wear_surprise() { wear(surprise(studio.wardrobe, u64(Random.below(1 << 30)))) }

// Returns why the code was refused, if it was.
pub fn wear_code(pasted: Str) -> Text? {
  wear(share_code.read_pasted(pasted, studio.wardrobe) catch refusal { return refusal.message })
  none
}

pub fn go_back() {
  @history.undo(edit @outfit)
  @last_code.set(@code)
}

pub fn go_forward() {
  @history.redo(edit @outfit)
  @last_code.set(@code)
}

fn change(make_change: fn(edit Outfit)) {
  @history.change(edit @outfit, make_change)
  @last_code.set(@code)
}
