// How the figure is being looked at.
import ../rules/rig { Facing }
import ./dressing

pub var facing = Facing.front
var pointed_at: Text? = none

pub live stack = dressing.stacks[Int(@facing)]

// A row can go while the pointer is on it, and then nothing is picked out.
pub live picked_out = if @stack.layers.any(layer => layer.id() == @pointed_at) {
  @pointed_at
} else {
  none
}

pub fn pick_out(layer_id: Text?) { @pointed_at = layer_id }

pub fn face(facing: Facing) { @facing = facing }

pub fn turn(quarters: Int) { @facing = @facing.turned(quarters) }
