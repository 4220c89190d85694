import ../rules/dyes { Dye }
import ../rules/item { Paint }
import ../rules/rig { Part, Slot }

const lines = [
  ("hide ears beard", "Hides those parts of other items."),
  ("swap hair for tucked", "Asks other items for that alternate."),
  ("rule hat under hair facing front", "Use over or under. The facings are optional."),
  ("never with RUFF QUIV", "It's never worn together with the items that have those tags."),
  ("layer hat", "Starts the drawing of a part."),
  ("layer hair as tucked", "Starts an alternate. The usual art is called plain."),
  (
    "front back: dye oval 0 88 40 37",
    "Facings, a paint, and oval X Y RX RY, box X Y W H or an SVG path.",
  ),
  (
    "all: pair ink line 2 M-9 90 V99",
    "pair adds a mirror image. After the paint may come tint, line W or tube W.",
  ),
  ("back: nothing", "Says that an alternate shows nothing from there."),
  ("retired", "Takes the item off the racks. Old codes can still wear it."),
  ("id …", "Edit adds this. It tells your item from others with its tag, so send it along."),
]

pub view ItemGuide() {
  <details open>
    <summary>"How to write an item"</summary>
    <dl>
      for i, (sample, meaning) in lines key i {
        <dt><code>{sample}</code></dt>
        <dd>{meaning}</dd>
      }
      <dt>"Where things are"</dt>
      <dd>
        "x is 0 down the middle. y is 51 at the crown, 130 at the neck and 262 at the feet. "
        "Draw the right limb, and the side as facing right. The left and the back are mirrored."
      </dd>
      <Words title="Facings" words={["front", "right", "back", "left", "side", "all"]}/>
      <Words title="Slots" words={Slot.all.map(it => it.name)}/>
      <Words title="Parts" words={Part.all.map(it => it.name)}/>
      <Words title="Paints" words={Paint.all.map(it => it.name)}/>
      <Words title="Dyes" words={Dye.all.map(it => it.name)}/>
    </dl>
  </details>
}

view Words(title: Str, words: [Text]) {
  <dt>{title}</dt>
  <dd>{words.join(", ")}</dd>
}
