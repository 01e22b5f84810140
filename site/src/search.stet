// The search for faults: which repairs are waiting, and how each step, clearing, choice and
// checkpoint changes that. It never changes the board, and is shown the keys' parts as `stacks`.
import ./causes { Cause }
import ./diagnosis
import ./faults { Fault, Pattern, Probe }
import ./matrix { Position }
import ./parts { Stack }
import ./search_memory { Memory }
import ./steps { Step }

pub type Search {
  // The suspects whose repairs are waiting, in order.
  pub readonly repairs: List<Fault> = [],
  pub readonly memory: Memory = Memory(),
  // The keys that have had one of their own parts repaired since the latest checkpoint.
  mended: List<Position> = [],
  // Whether clearing suspects is all that has happened since the latest checkpoint.
  pub readonly has_only_cleared: Bool = false,
}
  // A stabilizer carries no signal, so it's never blamed.
  claim every fault in @repairs { fault is not (:joint(:stabilizer, _) | :dud(:stabilizer, _)) }

  // A key has only one repair of its own parts at a time, so no part is taken off while its own
  // repair waits.
  claim diagnosis.blames_keys_once(@repairs)

pub fn Search.new() -> Search { Search {} }

pub fn Search.suspect(self) -> Fault? { @repairs.first() }

// This fault has been cleared or repaired, and isn't going to be asked for.
pub spec fn Search.has_set_aside(self, fault: Fault) -> Bool {
  @memory.tried.has(fault) and not @repairs.has(fault)
}

// If just these keys respond, then this fault's keys are all dead, and each has a suspect left.
pub spec fn Search.is_still_searching(
  self,
  fault: Fault,
  stacks: Map<Position, Stack>,
  working: [Position],
) -> Bool {
  pattern = pattern_of(stacks, working)
  pattern.allows(fault)
    and (any key in pattern.keys { fault.silences(key.at) })
    and every key in pattern.keys {
      if fault.silences(key.at) { not diagnosis.has_run_out(pattern, key, @memory.tried) }
    }
}

// The search once this work has been done on the board.
pub fn Search.after_work(take self, step: Step) -> Search {
  claim not result.has_only_cleared

  // A repair waits until it's done, and only then counts as tried.
  claim every fault: Fault {
    result.repairs.has(fault) == ((old @repairs).has(fault) and step != :repair(fault))
  }

  spec before = old @memory
  claim result.memory.tried
    == if step is :repair(fault) { before.tried + [fault] } else { before.tried }

  // No step loses a paused search, and each part that comes off is noted.
  claim result.memory.paused == before.paused
  claim result.memory.taken_off
    == if step is :remove(part, at) { before.taken_off + [(part, at)] } else { before.taken_off }

  if step is :remove(part, at) { @memory.note_taken_off(part, at) }
  if step is :repair(fault) {
    @repairs.retain(other => other != fault)
    @memory.note_tried(fault)
    if fault.culprit() is some((_, at)) { @mended.push(at) }
  }

  @has_only_cleared = false
  self
}

// The search once its suspect has been checked, and is fine.
pub fn Search.after_clearing(
  take self,
  stacks: Map<Position, Stack>,
  working: [Position],
) -> Search {
  claim if (old self).suspect() is some(fault) {
    result.memory.tried == old @memory.tried + [fault] and result.has_set_aside(fault)
  } else {
    identical(result, old self)
  }

  claim every fault: Fault {
    if (old self).has_set_aside(fault) { result.has_set_aside(fault) }
  }

  // Either the repairs reach every dead key again, or just the suspect's is dropped.
  spec searched = pattern_of(stacks, working)
  claim if (old self).suspect() is some(suspect) {
    if old @has_only_cleared and every key in searched.dead() {
      not diagnosis.has_run_out(searched, key, result.memory.tried)
    } {
      diagnosis.explains(result.repairs, searched)
    } else {
      every fault: Fault {
        result.repairs.has(fault) == ((old @repairs).has(fault) and fault != suspect)
      }
    }
  }

  fault = @suspect() else return self
  @memory.note_tried(fault)
  pattern = pattern_of(stacks, working)
  if @has_only_cleared
      and not pattern.dead().any(key => diagnosis.has_run_out(pattern, key, @memory.tried)) {
    @repairs = diagnosis.diagnose(pattern, @memory.tried)
  } else {
    @repairs.retain(other => other != fault)
  }

  self
}

// What could be wrong, if it isn't the suspect.
pub fn Search.other_causes(self, stacks: Map<Position, Stack>, working: [Position]) -> List<Cause> {
  proved require every fault in @repairs {
    every at in working { not fault.silences(at) }
  }

  suspect = @suspect() else return []
  causes.other_than(suspect, pattern_of(stacks, working), stacks, @mended)
}

// The search once one of the other causes has taken the suspect's place.
pub fn Search.after_choosing(take self, cause: Cause, stacks: Map<Position, Stack>) -> Search {
  proved require not @repairs.is_empty() and diagnosis.blames_keys_once(cause.faults)
  proved require every fault in cause.faults {
    fault is not (:joint(:stabilizer, _) | :dud(:stabilizer, _))
  }

  // The cause's repairs come next. Another stays only if it has a key that the cause wouldn't
  // silence.
  claim result.repairs[..cause.faults.size] == cause.faults
  claim every fault: Fault {
    result.repairs.has(fault)
      == (cause.faults.has(fault)
        or ((old @repairs)[1..].has(fault)
          and any at, _ in stacks { fault.silences(at) and not cause.silences(at) }))
  }

  // The suspect that's passed over isn't cleared, and nothing but the cause is brought back.
  claim every fault: Fault {
    result.memory.tried.has(fault)
      == ((old @memory).tried.has(fault) and not cause.faults.has(fault))
  }

  unexplained = stacks.keys().filter(at => not cause.silences(at))
  @repairs = cause.faults + @repairs[1..].filter(fault => unexplained.any(at => fault.silences(at)))
  @memory.forget(cause.faults)
  @has_only_cleared = false
  self
}

// The search once it has resumed at each key that's dead with a part back on.
pub fn Search.resumed(self, stacks: Map<Position, Stack>, working: [Position]) -> Search {
  proved require @memory.is_about(stacks)
  claim identical(result, Search { ..self, memory: @memory.resumed(stacks, working) })

  Search { ..copy self, memory: @memory.resumed(stacks, working) }
}

// The search once a checkpoint has found that just these keys respond.
pub fn Search.after_checkpoint(self, stacks: Map<Position, Stack>, working: [Position]) -> Search {
  proved require @memory.is_about(stacks)
  claim result.memory == @memory.after_checkpoint(pattern_of(stacks, working), stacks)

  // The repairs reach every dead key and no working one, and are for parts that are on the board.
  claim every at, _ in stacks {
    working.has(at) != any fault in result.repairs { fault.silences(at) }
  }

  claim result.repairs.is_empty()
    or stacks.is_empty()
    or any at, _ in stacks { not working.has(at) }
  claim every fault in result.repairs {
    if fault.culprit() is some((part, at)) {
      stacks.has(at) and (part == :diode or stacks[at].relies_on(part))
    }
  }

  // Unless a repair has been tried on keys that are all still dead, they're as few as can be.
  claim if not stacks.is_empty() and every fault in @memory.tried {
    any at in working { fault.silences(at) }
  } {
    diagnosis.is_smallest(result.repairs, pattern_of(stacks, working))
  }

  // What has been tried is set aside, until one of its keys responds or runs out of suspects.
  claim every fault in @memory.tried {
    if @is_still_searching(fault, stacks, working) { result.has_set_aside(fault) }
  }

  // The search doesn't go back over old ground while any dead key has yet to be searched right down
  // to its diode.
  claim every at, _ in stacks {
    if not working.has(at) and not @memory.tried.has(:dud(:diode, at)) {
      every fault in @memory.tried {
        result.memory.tried.has(fault) or working.any(key => fault.silences(key))
      }
    }
  }

  pattern = pattern_of(stacks, working)
  memory = @memory.after_checkpoint(pattern, stacks)
  Search { repairs: diagnosis.diagnose(pattern, memory.tried), memory, has_only_cleared: true }
}

fn pattern_of(stacks: Map<Position, Stack>, working: [Position]) -> Pattern {
  claim result.keys.all_distinct(key => key.at)
  claim every at, _ in stacks {
    any key in result.keys { key.at == at and key.outermost != :stabilizer }
  }

  claim result.keys.map(key => key.at) == stacks.keys() and result.working == working

  Pattern { keys: stacks.map((at, stack) => Probe { at, outermost: stack.outermost() }), working }
}
