// The things that the builder can be asked to do.
import json { Json }
import ./faults { Fault }
import ./matrix { Position }
import ./parts { Part }

pub type Step =
  | place_controller
  | solder_controller
  | place_diodes(row: u8)
  | fit(part: Part, at: Position)
  // A stabilizer carries no signal, so it's tested by hand.
  | try_stabilizer(at: Position)
  // Every key is tried. `part` is the innermost one that's waiting for this test.
  | checkpoint(part: Part)
  // A part comes off to uncover one that needs a repair.
  | remove(part: Part, at: Position)
  | repair(Fault)
  | finished

pub Step is Json

// The key that this step is about, if it's about just one.
pub fn Step.key(self) -> Position? {
  match self {
    :fit(_, at) | :try_stabilizer(at) | :remove(_, at) => at
    :repair(fault) => fault.culprit().map(((_, at)) => at)
    else => none
  }
}

pub fn Step.is_repair(self) -> Bool { self is :remove(_, _) | :repair(_) }
