// Adds up what the ropes do to an anchor or a pulley.
part anchors_proofs

import big { Integer }
import ./forces { Forces }
import ./laws
import ./rig { Rig }

// The two directions are kept apart, since letting them cancel would hide what the slings carry.
pub data AnchorLoad { up: Integer, down: Integer }

pub type Way = down | up

pub fn AnchorLoad.pulling(self, way: Way) -> read Integer {
  match way {
    :down => @down
    :up => @up
  }
}

// The sum of the first `count` strands' pulls on a part, counting only those in one direction.
spec fn pulls(rig: Rig, forces: Forces, count: Int, part: Int, is_up: Bool) -> Int {
  if count <= 0 { return 0 }
  pull = laws.pull(rig, forces, count - 1, part)
  pulls(rig, forces, count - 1, part, is_up) + max(if is_up { pull } else { -pull }, 0)
}

pub fn load_on(rig: Rig, forces: Forces, anchor: Size) -> AnchorLoad {
  require forces.tensions.size == rig.strands.size
  claim result.up.value() == pulls(rig, forces, rig.strands.size, anchor, true)
  claim result.down.value() == pulls(rig, forces, rig.strands.size, anchor, false)

  var up = Integer.from_int(0), down = Integer.from_int(0)
  for index, strand in rig.strands {
    invariant up.value() == pulls(rig, forces, index, anchor, true)
    invariant down.value() == pulls(rig, forces, index, anchor, false)

    ends = (if strand.from == anchor { 1 } else { 0 }) - (if strand.to == anchor { 1 } else { 0 })
    if ends == 0 { continue }
    pull = forces.tensions[index].mul_int(ends * rig.direction(strand))
    if pull.sign() > 0 { up = up.add(pull) } else { down = down.sub(pull) }
  }

  AnchorLoad { up, down }
}

// Returns the force on the pulley that the strand at `index` comes out of. The rope turns back
// there, so both its sides pull the same way.
pub fn load_on_pulley(rig: Rig, forces: Forces, index: Size) -> Integer {
  require forces.tensions.size == rig.strands.size, index < rig.strands.size
  require rig.strands[index].entry is not none

  spec carrier = rig.strands[index].from
  spec upward = laws.pull(rig, forces, index - 1, carrier) + laws.pull(rig, forces, index, carrier)
  claim result.value() == if laws.rises(rig, index) { upward } else { -upward }

  forces.tensions[index - 1].add(forces.tensions[index])
}
