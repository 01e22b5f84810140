// Finds a small set of faults that explains which keys are dead.
//
// A pattern usually has several explanations, so the search is told which repairs have been tried
// without success, and moves on to the next most likely.
import ./faults { Fault, Pattern, Probe }
import ./matrix { Axis, Line, Position }
import ./parts { Part }

part proofs/diagnosis

pub fn diagnose(pattern: Pattern, tried: [Fault]) -> List<Fault> {
  proved require pattern.keys.all_distinct(key => key.at)

  // Every dead key is explained, and nothing is blamed that would have silenced a working key.
  claim explains(result, pattern)

  // Nothing is blamed if every key works.
  claim if pattern.dead().is_empty() and not pattern.keys.is_empty() { result.is_empty() }

  // A whole row or column is never blamed if a key on it works.
  claim every at in pattern.working {
    not result.has(:pin(Line { axis: :row, index: at.row }))
      and not result.has(:pin(Line { axis: :column, index: at.column }))
  }

  // Nor is a track said to be broken if a key beyond the break works.
  claim every fault in result {
    every at in pattern.working {
      match fault {
        :gap(:row, before) => at.row != before.row or at.column < before.column
        :gap(:column, before) => at.column != before.column or at.row < before.row
        else => true
      }
    }
  }

  // A part is only blamed if its key's signal went through it.
  claim every fault in result { is_in_circuit(fault, pattern.keys) }
  claim blames_keys_once(result)

  // Nothing that has been tried is blamed again, unless it's for a key that has no suspect left.
  claim every fault in result { is_new_or_last_resort(fault, pattern, tried) }

  // Until a repair has failed, no smaller set of faults explains the pattern.
  claim if tried.is_empty() and not pattern.keys.is_empty() { is_smallest(result, pattern) }

  if pattern.working.is_empty() and not tried.has(:controller) { return [:controller] }

  // Once it's settled which rows to blame, the rest follows. Boards have few rows, so try every
  // choice.
  columns = line_suspects(pattern, :column, tried)
  all_rows = line_suspects(pattern, :row, tried)
  choices = subsets(all_rows)
  var best = complete([], columns, pattern, tried)
  for i, rows in choices {
    invariant if is_first_search(pattern, tried) {
      every earlier in choices[..i] { beats_rivals(best.size, earlier, columns, pattern) }
    }

    found = complete(rows, columns, pattern, tried)
    if cost(found) < cost(best) { best = found }
  }

  prove if is_first_search(pattern, tried) { is_smallest(best, pattern) } by {
    best_choice_is_smallest(best, choices, all_rows, columns, pattern)
  }

  best
}

pub spec fn explains(faults: [Fault], pattern: Pattern) -> Bool {
  (every key in pattern.keys {
    pattern.working.has(key.at) or any fault in faults { fault.silences(key.at) }
  })
    and (every fault in faults {
      every at in pattern.working { not fault.silences(at) }
    })
}

pub spec fn is_smallest(faults: [Fault], pattern: Pattern) -> Bool {
  every rival: List<Fault> {
    if explains(rival, pattern) { faults.size <= rival.size }
  }
}

// The fault is in the wiring, in one of these keys' outermost parts, or in a socket or a diode that
// lies under such a part.
pub spec fn is_in_circuit(fault: Fault, keys: [Probe]) -> Bool {
  (part, at) = fault.culprit() else return true
  any key in keys {
    key.at == at
      and (part == key.outermost or (part != :stabilizer and parts.covers(key.outermost, part)))
  }
}

// No key has two of these faults among its own parts.
pub spec fn blames_keys_once(faults: [Fault]) -> Bool {
  every a in faults {
    every b in faults {
      if a.culprit() is some((_, at)) and b.silences(at) and b.culprit() is not none { a == b }
    }
  }
}

spec fn is_new_or_last_resort(fault: Fault, pattern: Pattern, tried: [Fault]) -> Bool {
  not tried.has(fault) or any key in pattern.keys {
    fault.silences(key.at) and not pattern.working.has(key.at) and has_run_out(pattern, key, tried)
  }
}

// Whether all that could be wrong with this dead key has been tried.
pub fn has_run_out(pattern: Pattern, key: Probe, tried: [Fault]) -> Bool {
  // A key isn't given up on while any of its parts, or either of its pins, could be the cause.
  claim if result and not pattern.working.has(key.at) {
    (every part: Part {
      if is_in_circuit(:joint(part, key.at), [key]) {
        tried.has(:joint(part, key.at)) and tried.has(:dud(part, key.at))
      }
    })
      and every axis: Axis {
        if pattern.allows(:pin(key.at.line(axis))) { tried.has(:pin(key.at.line(axis))) }
      }
  }

  key_suspects(pattern, key).all(fault => tried.has(fault))
}

// Fewer faults are likelier. Among as many, a bad joint is likelier than a broken track.
fn cost(faults: [Fault]) -> (Int, Int) { (faults.size, faults.count(fault => fault is :gap(_, _))) }

// Blames each of these rows and columns that explains several more keys, and then single keys.
fn complete(rows: [Fault], columns: [Fault], pattern: Pattern, tried: [Fault]) -> List<Fault> {
  proved require pattern.keys.all_distinct(key => key.at)
  proved require is_one_per_line(rows, :row) and is_one_per_line(columns, :column)
  claim explains(result, pattern)
  claim every fault in result { is_in_circuit(fault, pattern.keys) }
  claim blames_keys_once(result)
  claim if pattern.dead().is_empty() { result.is_empty() }
  claim every fault in result {
    rows.has(fault) or columns.has(fault) or is_new_or_last_resort(fault, pattern, tried)
  }

  claim if is_first_search(pattern, tried) { beats_rivals(result.size, rows, columns, pattern) }

  var blamed = List<Fault>()
  for i, fault in rows + columns {
    invariant every other in blamed { (rows + columns)[..i].has(other) }
    invariant is_thrifty(blamed, (rows + columns)[..i], pattern)

    proof weighing_stays_thrifty(blamed, rows, columns, i, pattern)
    if pattern.allows(fault)
        and unexplained(pattern, blamed).count(key => fault.silences(key.at)) >= 2 {
      blamed.push(fault)
    }
  }

  singles = unexplained(pattern, blamed).map(key => next_suspect(pattern, key, tried))
  prove if is_first_search(pattern, tried) {
    beats_rivals(blamed.size + singles.size, rows, columns, pattern)
  } by {
    singles_stay_thrifty(blamed, singles, rows + columns, pattern)
    thrifty_beats_rivals(blamed + singles, rows, columns, pattern)
  }

  blamed + singles
}

fn unexplained(pattern: Pattern, blamed: [Fault]) -> List<Probe> {
  claim if pattern.keys.all_distinct(key => key.at) { result.all_distinct(key => key.at) }

  pattern.dead().filter(key => not blamed.any(fault => fault.silences(key.at)))
}

fn subsets(faults: [Fault]) -> List<List<Fault>> {
  claim every subset in result {
    every fault in subset { faults.has(fault) }
  }

  claim has_every_subset(result, faults)

  var found: List<List<Fault>> = [[]]
  for i, fault in faults {
    invariant has_every_subset(found, faults[..i])

    found += found.map(subset => subset + [fault])
  }

  found
}

// The likeliest untried fault of each row, or of each column, that could have one.
fn line_suspects(pattern: Pattern, axis: Axis, tried: [Fault]) -> List<Fault> {
  claim is_one_per_line(result, axis)
  claim every fault in result { not tried.has(fault) }
  claim if tried.is_empty() { reach_furthest(result, axis, pattern) }

  lines = matrix.lines_through(pattern.keys.map(key => key.at), axis)
  lines.filter_map(line => wiring_faults(pattern, line).first_where(fault => not tried.has(fault)))
}

// All that could be wrong with the power and with each row and column, tried or not.
pub fn shared_faults(pattern: Pattern) -> List<Fault> {
  claim every fault in result { fault.culprit() is none and pattern.allows(fault) }

  positions = pattern.keys.map(key => key.at)
  lines = matrix.lines_through(positions, :row) + matrix.lines_through(positions, :column)
  power: List<Fault> = if pattern.allows(:controller) { [:controller] } else { [] }
  power + lines.flat_map(line => wiring_faults(pattern, line))
}

// A line's pin if all its keys are dead, and then a gap just past its last working key.
fn wiring_faults(pattern: Pattern, line: Line) -> List<Fault> {
  claim every fault in result { fault.line() == line and pattern.allows(fault) }
  claim if pattern.allows(:pin(line)) { result.has(:pin(line)) }
  claim every key in pattern.keys {
    if line.has(key.at) and pattern.allows(:gap(line.axis, key.at)) {
      result.size > 0 and result[0].silences(key.at)
    }
  }

  var found = List<Fault>()
  if pattern.allows(:pin(line)) { found.push(:pin(line)) }
  cut_off = pattern.keys.filter(key => line.has(key.at) and pattern.allows(:gap(line.axis, key.at)))
  if cut_off.min_by(key => key.at.along(line.axis)) is some(key) {
    found.push(:gap(line.axis, key.at))
  }

  found
}

fn next_suspect(pattern: Pattern, key: Probe, tried: [Fault]) -> Fault {
  claim result.silences(key.at) and is_in_circuit(result, [key])
  claim pattern.working.has(key.at) or pattern.allows(result)
  claim not tried.has(result) or has_run_out(pattern, key, tried)
  claim if tried.is_empty() and not pattern.working.has(key.at) {
    result == :joint(key.outermost, key.at)
  }

  key_suspects(pattern, key).first_where(fault => not tried.has(fault))
    else :joint(key.outermost, key.at)
}

// All that could be wrong with one dead key. The newest part comes first, since those under it have
// passed a checkpoint, and those come last, since reaching them means taking something off.
fn key_suspects(pattern: Pattern, key: Probe) -> List<Fault> {
  claim every fault in result { fault.silences(key.at) and pattern.allows(fault) }
  claim every fault in result { is_in_circuit(fault, [key]) }
  claim if not pattern.working.has(key.at) and key.outermost != :stabilizer {
    result.has(:dud(:diode, key.at))
  }

  claim every part: Part {
    if not pattern.working.has(key.at) and is_in_circuit(:joint(part, key.at), [key]) {
      result.has(:joint(part, key.at)) and result.has(:dud(part, key.at))
    }
  }

  claim every axis: Axis {
    if pattern.allows(:pin(key.at.line(axis))) { result.has(:pin(key.at.line(axis))) }
  }

  var found: List<Fault> = [:joint(key.outermost, key.at), :dud(key.outermost, key.at)]
  for axis in Axis.all { found += wiring_faults(pattern, key.at.line(axis)) }
  for part in [Part.socket, Part.diode] {
    if parts.covers(key.outermost, part) { found += [:joint(part, key.at), :dud(part, key.at)] }
  }

  found.filter(fault => fault.silences(key.at) and pattern.allows(fault))
}
