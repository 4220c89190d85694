// A close-up of one item on a bare body.
import ../rules/item { Item }
import ../rules/outfit { Outfit, Worn }
import ../rules/rig { Facing, Slot }
import ../state/studio
import ./portrait { LayerArt }

// The left edge, the top and the size of the square that's shown.
table crop(slot: Slot) -> (Int, Int, Int) {
  :hair                     => (-78, 22, 156)
  :head                     => (-80, -2, 160)
  :face                     => (-64, 44, 128)
  :top or :armor or :gloves => (-62, 112, 124)
  :legs                     => (-48, 166, 96)
  :feet                     => (-42, 194, 84)
  :neck                     => (-50, 104, 100)
  :waist                    => (-44, 144, 88)
  :cloak or :both_hands     => (-72, 116, 144)
  :right_hand               => (-110, 80, 150)
  :left_hand                => (-20, 126, 124)
  :back                     => (-80, 74, 160)
}

pub view Thumbnail(item: Frozen<Item>) {
  (left, top, size) = crop(item.slot)
  facing: Facing = if item.slot == :back { :back } else { :front }
  figure = studio.figure_in(wearing_only(item))

  <svg viewBox="{left} {top} {size} {size}" aria-hidden="true">
    for layer in figure.stack(facing).layers key layer.id() {
      <LayerArt layer={layer} skin={figure.skin} facing={facing}/>
    }
  </svg>
}

fn wearing_only(item: Item) -> Outfit {
  var outfit = Outfit { skin: :ivory }
  outfit.put_on(item.slot, Worn { tag: item.tag, dye: item.dye })
  outfit
}
