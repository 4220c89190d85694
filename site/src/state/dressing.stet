// The outfit that's on the figure.
import ../rules/dyes { Dye, Skin }
import ../rules/item { Item }
import ../rules/outfit { Outfit, Worn }
import ../rules/findings { find_problems }
import ../rules/rig { Slot }
import ../rules/share_code
import ./studio

const first_code = "SKIN1-LONG1-HOOD3-TUNC9-TROUC-BOOTB-CAPE3-BELTB-LAMP2-SWRD2-86"

pub var outfit = share_code.decode(first_code, studio.wardrobe) catch _ { Outfit {} }

pub live figure = studio.figure_in(@outfit)
pub live stacks = @figure.stacks()
pub live problems = find_problems(@stacks)

pub fn is_worn(item: Item) -> Bool { @outfit.worn.get(item.slot)?.tag == item.tag }

pub fn put_on(item: Item) {
  @outfit.put_on(item.slot, Worn { tag: item.tag, dye: item.dye })
}

pub fn take_off(slot: Slot) { @outfit.take_off(slot) }

pub fn set_dye(slot: Slot, dye: Dye) {
  if edit @outfit.worn.get(slot) is some(worn) { worn.dye = dye }
}

pub fn set_skin(skin: Skin) { @outfit.skin = skin }
