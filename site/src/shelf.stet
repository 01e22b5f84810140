// A fault may only show while its part is covered. So a key that responds with its switch or its
// socket off isn't mended yet, and what has been tried on it is kept here until they're back on.
import ./faults { Fault }
import ./matrix { Position }
import ./parts { Part, Stack }

pub data Shelf {
  // The parts that came off for a repair, and haven't had a checkpoint since they went back on.
  taken_off: List<(Part, Position)> = [],
  // The suspects among those keys' own parts that have been repaired or cleared.
  tried: List<Fault> = [],
}

// What counts as tried again, if just these keys respond. A part that has just gone back on may
// have gone on badly, so its joint doesn't count.
pub fn Shelf.resumed(self, stacks: Map<Position, Stack>, working: [Position]) -> List<Fault> {
  proved require every (_, at) in @taken_off { stacks.has(at) }
  claim every fault: Fault {
    result.has(fault)
      == (@tried.has(fault) and any (part, at) in @taken_off {
        stacks[at].has(part)
          and not working.has(at)
          and is_at(fault, at)
          and fault != :joint(part, at)
      })
  }

  dead_again = @taken_off.filter(((part, at)) => stacks[at].has(part) and not working.has(at))
  @tried.filter(
    fault => dead_again.any(((part, at)) => is_at(fault, at) and fault != :joint(part, at))
  )
}

// Keeps what has been tried on each key that still has a part off, and forgets the other keys.
pub fn Shelf.restock(edit self, stacks: Map<Position, Stack>, tried: [Fault]) {
  proved require every (_, at) in @taken_off { stacks.has(at) }
  claim every part: Part {
    every at: Position {
      @taken_off.has((part, at)) == ((old @taken_off).has((part, at)) and not stacks[at].has(part))
    }
  }

  claim every fault: Fault {
    @tried.has(fault)
      == (((old @tried).has(fault) or tried.has(fault))
        and any (_, at) in @taken_off { is_at(fault, at) })
  }

  still_off = @taken_off.filter(((part, at)) => not stacks[at].has(part))
  all_tried = @tried.filter(fault => not tried.has(fault)) + tried
  @tried = all_tried.filter(fault => still_off.any(((_, at)) => is_at(fault, at)))
  @taken_off = still_off
}

fn is_at(fault: Fault, at: Position) -> Bool {
  fault is :joint(_, key) | :dud(_, key) and key == at
}
