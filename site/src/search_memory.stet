// What the search has tried, so that it moves on to other suspects.
//
// A fault may only show while its part is covered, so a key that responds with its switch or its
// socket off isn't mended yet. Its search is paused, and resumes if the key is dead once that part
// is back on.
import ./diagnosis
import ./faults { Fault, Pattern }
import ./matrix { Position }
import ./parts { Part, Stack }

pub type Memory {
  // The suspects that have been repaired or cleared, and haven't brought a key back.
  pub readonly tried: List<Fault> = [],
  // What had been tried on the own parts of each key that had one off at the latest checkpoint.
  pub readonly paused: List<Fault> = [],
  // The parts that came off for a repair, and haven't had a checkpoint since they went back on.
  pub readonly taken_off: List<(Part, Position)> = [],
}

pub fn Memory.new() -> Memory { Memory {} }

// Each part that came off is from one of these keys.
pub spec fn Memory.is_about(self, stacks: Map<Position, Stack>) -> Bool {
  every (_, at) in @taken_off { stacks.has(at) }
}

pub fn Memory.note_tried(edit self, fault: Fault) { @tried.push(fault) }

pub fn Memory.note_taken_off(edit self, part: Part, at: Position) { @taken_off.push((part, at)) }

pub fn Memory.forget(edit self, faults: [Fault]) {
  @tried.retain(fault => not faults.has(fault))
  @paused.retain(fault => not faults.has(fault))
}

// Resumes the search of each key that's dead with a part back on, if just these keys respond.
pub fn Memory.resumed(self, stacks: Map<Position, Stack>, working: [Position]) -> Memory {
  proved require @is_about(stacks)
  claim result.paused == @paused and result.taken_off == @taken_off

  // All that was paused there counts as tried again, but for the joint of the part that has just
  // gone on, since it may have gone on badly.
  claim every fault: Fault {
    result.tried.has(fault)
      == (@tried.has(fault)
        or (@paused.has(fault) and any (part, at) in @taken_off {
          stacks[at].has(part)
            and not working.has(at)
            and fault.culprit()?.1 == at
            and fault != :joint(part, at)
        }))
  }

  dead_again = @taken_off.filter(((part, at)) => stacks[at].has(part) and not working.has(at))
  counts_again = @paused.filter(
    fault => dead_again.any(((part, at)) => is_at(fault, at) and fault != :joint(part, at))
  )

  Memory { ..copy self, tried: copy @tried + counts_again }
}

// What's still worth remembering once a checkpoint has found this pattern.
pub fn Memory.after_checkpoint(self, pattern: Pattern, stacks: Map<Position, Stack>) -> Memory {
  proved require @is_about(stacks)

  // A repair stops counting as tried once it has brought a key back, and otherwise only if the
  // search starts over.
  spec carries_on = not starts_over(pattern, @tried)
  claim every fault: Fault {
    result.tried.has(fault) == (carries_on and @tried.has(fault) and pattern.allows(fault))
  }

  // It doesn't start over while a dead key has a suspect left.
  claim every key in pattern.keys {
    if not pattern.working.has(key.at) and not diagnosis.has_run_out(pattern, key, @tried) {
      carries_on and not diagnosis.has_run_out(pattern, key, result.tried)
    }
  }

  // What has been tried on a key's own parts is paused for as long as one of them is off, unless
  // the search starts over. Nothing is kept for a key that has them all back.
  claim every fault: Fault {
    result.paused.has(fault)
      == (carries_on
        and (@tried.has(fault) or @paused.has(fault))
        and any (part, at) in @taken_off { fault.culprit()?.1 == at and not stacks[at].has(part) })
  }

  claim every part: Part {
    every at: Position {
      result.taken_off.has((part, at)) == (@taken_off.has((part, at)) and not stacks[at].has(part))
    }
  }

  still_off = @taken_off.filter(((part, at)) => not stacks[at].has(part))
  if starts_over(pattern, @tried) { return Memory { taken_off: still_off } }
  all_tried = @paused.filter(fault => not @tried.has(fault)) + copy @tried
  Memory {
    tried: @tried.filter(fault => pattern.allows(fault)),
    paused: all_tried.filter(fault => still_off.any(((_, at)) => is_at(fault, at))),
    taken_off: still_off,
  }
}

// If no dead key has a suspect left then some repair didn't take, so the search starts over. It
// mustn't do so sooner, since one key's fault can hide behind a dead key nearer the controller.
fn starts_over(pattern: Pattern, tried: [Fault]) -> Bool {
  // Every dead key has been searched right down to its diode.
  claim every key in pattern.keys {
    if result and not pattern.working.has(key.at) and key.outermost != :stabilizer {
      tried.has(:dud(:diode, key.at))
    }
  }

  dead = pattern.dead()
  not dead.is_empty() and dead.all(key => diagnosis.has_run_out(pattern, key, tried))
}

fn is_at(fault: Fault, at: Position) -> Bool {
  fault is :joint(_, key) | :dud(_, key) and key == at
}
