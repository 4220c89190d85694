// What every item is made to fit: the four facings, the slots, and the parts that layers can be.
import json { Json }

pub table Facing | label: Str {
  front          | "Front"
  right          | "Right"
  back           | "Back"
  left           | "Left"
}

pub Facing is Json

pub fn Facing.turned(self, quarters: Int) -> Facing {
  Facing.all[(Int(self) + quarters).floor_mod(4)]
}

// A slot holds one item at a time.
pub table Slot | label: Str {
  hair         | "Hair"
  head         | "Hat"
  face         | "Face"
  top          | "Top"
  armor        | "Armor"
  legs         | "Legs"
  feet         | "Feet"
  cloak        | "Cloak"
  neck         | "Neck"
  waist        | "Waist"
  gloves       | "Gloves"
  both_hands   | "Both hands"
  right_hand   | "Right hand"
  left_hand    | "Left hand"
  back         | "On the back"
}

pub Slot is Json

// The figure's own left and right, and not the screen's.
pub type Side = middle | left | right

// Rules name parts, and not other items, so they also hold for items that are added later. The
// numbers give the usual order from each direction, where a higher one is nearer the viewer.
pub table Part | side: Side | front: Int | profile: Int | back: Int {
  pack         | :middle    | 1          | 3            | 27
  cloak        | :middle    | 2          | 2            | 24
  hat_back     | :middle    | 3          | 1            | 3
  back_hair    | :middle    | 4          | 24           | 30
  legs         | :middle    | 5          | 5            | 5
  torso        | :middle    | 6          | 6            | 6
  shoes        | :middle    | 7          | 7            | 7
  trousers     | :middle    | 8          | 8            | 8
  shirt        | :middle    | 9          | 9            | 9
  vest         | :middle    | 10         | 10           | 10
  belt         | :middle    | 11         | 11           | 11
  strap        | :middle    | 12         | 12           | 12
  pendant      | :middle    | 13         | 13           | 13
  right_arm    | :right     | 14         | 15           | 14
  left_arm     | :left      | 14         | 15           | 14
  right_sleeve | :right     | 15         | 16           | 15
  left_sleeve  | :left      | 15         | 16           | 15
  carried      | :middle    | 16         | 14           | 1
  right_prop   | :right     | 17         | 17           | 2
  left_prop    | :left      | 17         | 17           | 2
  right_hand   | :right     | 18         | 18           | 18
  left_hand    | :left      | 18         | 18           | 18
  right_glove  | :right     | 19         | 19           | 19
  left_glove   | :left      | 19         | 19           | 19
  drape        | :middle    | 20         | 20           | 20
  shoulders    | :middle    | 21         | 21           | 21
  mantle       | :middle    | 22         | 22           | 25
  collar       | :middle    | 23         | 23           | 26
  ears         | :middle    | 24         | 30           | 28
  head         | :middle    | 25         | 25           | 29
  face         | :middle    | 26         | 26           | 4
  beard        | :middle    | 27         | 27           | 4
  eyewear      | :middle    | 28         | 28           | 30
  hair         | :middle    | 29         | 29           | 31
  hat          | :middle    | 30         | 31           | 32
}

pub Part is Json

// In profile, the limbs on the far side go behind everything else.
pub fn Part.usual_depth(self, facing: Facing) -> Int {
  match facing {
    :front => @front
    :back => @back
    :left | :right => if @is_far(facing) { @profile - 100 } else { @profile }
  }
}

pub fn Part.is_far(self, facing: Facing) -> Bool {
  (facing, @side) is (:right, :left) | (:left, :right)
}

pub fn Part.label(self) -> Text { @name.replace("_", " ") }

expect Facing.front.turned(-1) == :left and Facing.left.turned(1) == :front
expect Part.left_glove.usual_depth(:right) < Part.hat_back.usual_depth(:right)
expect Part.left_arm.usual_depth(:left) > Part.torso.usual_depth(:left)
