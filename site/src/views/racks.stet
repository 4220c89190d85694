// The wardrobe, with a rack of items for each slot.
import icons { Icon }
import widgets/tabs
import ../rules/dyes { Dye, Skin }
import ../rules/item { Item }
import ../rules/rig { Slot }
import ../state/dressing
import ../state/studio
import ../state/workshop
import ./thumbnail { Thumbnail }

table Aisle | label: Str {
  head      | "Head"
  clothes   | "Clothes"
  extras    | "Extras"
  gear      | "Gear"
}

table aisle_of(slot: Slot) -> Aisle {
  :hair or :head or :face                           => :head
  :top or :armor or :legs or :feet                  => :clothes
  :cloak or :neck or :waist or :gloves              => :extras
  :both_hands or :right_hand or :left_hand or :back => :gear
}

pub view Racks() {
  var aisle = Aisle.head

  <tabs.Tabs
    id="aisles"
    aria-label="Wardrobe"
    items={Aisle.all}
    selected={@aisle}
    on.select={@aisle = value}
  >
    view label(tab) { {tab.label} }
  </tabs.Tabs>
  <tabs.Panel id="aisles" class="racks">
    <div class="heading">
      <p class="muted hint">"Click to put on, and again to take off."</p>
      <button class="small" on.click={workshop.start_new()}>
        <Icon name={icons.plus}/>"New item"
      </button>
    </div>
    if not studio.unreadable_tags.is_empty() {
      <p class="danger hint">
        "These saved items couldn't be read: {studio.unreadable_tags.join(", ")}."
      </p>
    }
    for slot in Slot.all if aisle_of(slot) == @aisle { <Rack slot={slot}/> }
    if @aisle == :head { <Skins/> }
  </tabs.Panel>
}

view Rack(slot: Slot) {
  <div class="rack" role="group" aria-label={slot.label}>
    <div class="heading">
      <h2 class="eyebrow">{slot.label}</h2>
      if studio.wardrobe.item_in(dressing.outfit, slot) is some(item) { <EditButton item={item}/> }
    </div>
    <div class="tiles">
      for tag, item in studio.wardrobe.items if item.slot == slot key tag {
        if not item.is_retired or dressing.is_worn(item) { <Tile item={item}/> }
      }
    </div>
    if dressing.outfit.worn.get(slot) is some(worn) {
      if dressing.outfit.is_stowed(slot) {
        <p class="hint stowed">
          "Stowed while both hands are full. "
          <button class="link" on.click={dressing.take_off(:both_hands)}>
            "Free the {slot.label.lower_ascii()}"
          </button>
        </p>
      }
      <div class="swatches">
        for dye in Dye.all {
          <Swatch
            label="{slot.label} in {dye.name}"
            color={dye.color}
            is_chosen={dye == worn.dye}
            on.choose={dressing.set_dye(slot, dye)}
          />
        }
      </div>
    }
    <Retired slot={slot}/>
  </div>
}

// These have no tiles, so this is the way back to their texts.
view Retired(slot: Slot) {
  live items = studio.wardrobe.items.values()
    .filter(item => item.slot == slot and item.is_retired and not dressing.is_worn(item))

  if not @items.is_empty() {
    <details class="hint">
      <summary>"Retired"</summary>
      <div class="row">
        for item in @items key item.tag { <EditButton item={item}/> }
      </div>
    </details>
  }
}

view EditButton(item: Frozen<Item>) {
  <button class="link hint" on.click={workshop.revise(item)}>"Edit {item.name}"</button>
}

view Tile(item: Frozen<Item>) {
  live is_worn = dressing.is_worn(item)

  <button
    class="plain tile"
    aria-pressed={@is_worn}
    on.click={if @is_worn { dressing.take_off(item.slot) } else { dressing.put_on(item) }}
  >
    <Thumbnail item={item}/>
    {item.name}
  </button>
}

view Skins() {
  <div class="rack">
    <h2 class="eyebrow">"Skin"</h2>
    <div class="swatches">
      for skin in Skin.all {
        <Swatch
          label="Skin in {skin.name}"
          color={skin.color}
          is_chosen={skin == dressing.outfit.skin}
          on.choose={dressing.set_skin(skin)}
        />
      }
    </div>
  </div>
}

view Swatch(label: Str, color: Literal, is_chosen: Bool, on.choose) {
  <button
    class="plain swatch"
    aria-label={label}
    data-tip={label}
    aria-pressed={is_chosen}
    style.background-color={color}
    on.click={on.choose()}
  ></button>
}
