// A fault may only show while its part is covered. So a key that responds with its switch or its
// socket off isn't mended yet, and what has been tried on it is kept here until they're back on.
import ./faults { Fault }
import ./matrix { Position }
import ./parts { Part, Stack }

pub data Shelf {
  // The parts that came off for a repair, and haven't had a checkpoint since they went back on.
  taken_off: List<(Part, Position)> = [],
  // The suspects among those keys' own parts that have been repaired or cleared.
  tried: List<Fault> = [],
}

// What counts as tried again, if just these keys respond. A part that has just gone back on may
// have gone on badly, so its joint doesn't count.
pub fn Shelf.resumed(self, stacks: Map<Position, Stack>, working: [Position]) -> List<Fault> {
  dead_again = @taken_off.filter(((part, at)) => is_on(stacks, part, at) and not working.has(at))
  @tried.filter(
    fault => dead_again.any(((part, at)) => is_at(fault, at) and fault != :joint(part, at))
  )
}

// Keeps what has been tried on each key that still has a part off, and forgets the other keys.
pub fn Shelf.restock(edit self, stacks: Map<Position, Stack>, tried: [Fault]) {
  still_off = @taken_off.filter(((part, at)) => not is_on(stacks, part, at))
  all_tried = @tried.filter(fault => not tried.has(fault)) + tried
  @tried = all_tried.filter(fault => still_off.any(((_, at)) => is_at(fault, at)))
  @taken_off = still_off
}

fn is_on(stacks: Map<Position, Stack>, part: Part, at: Position) -> Bool { stacks[at].has(part) }

fn is_at(fault: Fault, at: Position) -> Bool { fault.culprit()?.1 == at }
