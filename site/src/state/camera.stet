// How the figure is being looked at.
import ../rules/rig { Facing }
import ./dressing

pub var facing = Facing.front

pub live stack = dressing.stacks[Int(@facing)]

pub fn face(facing: Facing) { @facing = facing }

pub fn turn(quarters: Int) { @facing = @facing.turned(quarters) }
