// Why a first diagnosis is the smallest.
//
// Take any rival explanation. One of the choices that the search tries has just the rows that the
// rival blames. Each fault that it finds from that choice can be paired with a different one of the
// rival's, so the rival has at least as many.
part of diagnosis

// If no key works, a first diagnosis blames the controller without a search.
spec fn is_first_search(pattern: Pattern, tried: [Fault]) -> Bool {
  tried.is_empty() and not pattern.working.is_empty()
}

spec fn is_along(fault: Fault, axis: Axis) -> Bool { fault.line()?.axis == axis }

spec fn is_one_per_line(faults: [Fault], axis: Axis) -> Bool {
  every a in faults {
    is_along(a, axis) and every b in faults { a.line() != b.line() or a == b }
  }
}

// These silence every key that a row's fault, or a column's, could be blamed for, and none that
// works.
spec fn reach_furthest(faults: [Fault], axis: Axis, pattern: Pattern) -> Bool {
  (every fault in faults { pattern.allows(fault) }) and every key in pattern.keys {
    if pattern.allows(:gap(axis, key.at)) {
      any fault in faults { fault.silences(key.at) }
    }
  }
}

// The fault silences this key, and none of the rows that were found does.
spec fn accounts_for(fault: Fault, key: Probe, found: [Fault]) -> Bool {
  fault.silences(key.at)
    and every row in found { not (is_along(row, :row) and row.silences(key.at)) }
}

// Nothing that was found is wasted, and no line that was passed over would have saved a fault.
spec fn is_thrifty(found: [Fault], weighed: [Fault], pattern: Pattern) -> Bool {
  found.all_distinct(fault => fault)
    and (every fault in found {
      pattern.allows(fault)
        and (is_along(fault, :row) or any key in pattern.keys { accounts_for(fault, key, found) })
    })
    and (every a in found {
      every b in found {
        every key in pattern.keys {
          if accounts_for(a, key, found) and b.silences(key.at) { a == b }
        }
      }
    })
    and (every fault in weighed { found.has(fault) or saves_nothing(fault, found, pattern) })
}

spec fn saves_nothing(fault: Fault, found: [Fault], pattern: Pattern) -> Bool {
  not pattern.allows(fault) or every a in pattern.keys {
    every b in pattern.keys {
      if accounts_for(fault, a, found) and accounts_for(fault, b, found) { a == b }
    }
  }
}

// The rival blames each of these rows, and none of its lines reaches further than one of these.
spec fn is_rival_for(rival: [Fault], rows: [Fault], columns: [Fault], pattern: Pattern) -> Bool {
  explains(rival, pattern)
    and (every row in rows {
      any theirs in rival { theirs.line() == row.line() }
    })
    and (every theirs in rival {
      every key in pattern.keys {
        if theirs.line() is not none and theirs.silences(key.at) {
          any ours in rows + columns {
            ours.line() == theirs.line() and pattern.allows(ours) and ours.silences(key.at)
          }
        }
      }
    })
}

spec fn beats_rivals(size: Int, rows: [Fault], columns: [Fault], pattern: Pattern) -> Bool {
  every rival: List<Fault> {
    if is_rival_for(rival, rows, columns, pattern) { size <= rival.size }
  }
}

spec fn has_every_subset(choices: [List<Fault>], faults: [Fault]) -> Bool {
  every wanted: List<Fault> {
    any choice in choices { is_overlap(choice, faults, wanted) }
  }
}

// The choice has just those of the faults that share a line with a wanted one.
spec fn is_overlap(choice: [Fault], faults: [Fault], wanted: [Fault]) -> Bool {
  every fault: Fault {
    choice.has(fault)
      == (faults.has(fault) and any theirs in wanted { theirs.line() == fault.line() })
  }
}

proof fn weighing_stays_thrifty(
  blamed: [Fault],
  rows: [Fault],
  columns: [Fault],
  i: Int,
  pattern: Pattern,
) {
  spec lines = rows + columns

  require is_one_per_line(rows, :row) and is_one_per_line(columns, :column) and 0 <= i < lines.size
  require every other in blamed { lines[..i].has(other) }
  require is_thrifty(blamed, lines[..i], pattern) and pattern.keys.all_distinct(key => key.at)

  claim if pattern.allows(lines[i])
      and unexplained(pattern, blamed).count(key => lines[i].silences(key.at)) >= 2 {
    is_thrifty(blamed + [lines[i]], lines[..i + 1], pattern)
  } else {
    is_thrifty(blamed, lines[..i + 1], pattern)
  }

  fault = lines[i]

  prove comes_after(fault, blamed)
  gained = unexplained(pattern, blamed).filter(key => fault.silences(key.at))
  if pattern.allows(fault) and gained.size >= 2 {
    blaming_stays_thrifty(blamed, lines[..i], fault, gained[0], pattern)
  } else if pattern.allows(fault) and not blamed.has(fault) {
    prove every key in pattern.keys {
      if accounts_for(fault, key, blamed) {
        not pattern.working.has(key.at) and every other in blamed { not other.silences(key.at) }
      }
    }

    prove every key in pattern.keys {
      if accounts_for(fault, key, blamed) { gained.has(key) }
    }
  }
}

// Rows are weighed before columns, and lines that run the same way share no key.
spec fn comes_after(fault: Fault, blamed: [Fault]) -> Bool {
  every other in blamed {
    other == fault
      or (is_along(other, :row) and is_along(fault, :column))
      or every at: Position { not (other.silences(at) and fault.silences(at)) }
  }
}

proof fn blaming_stays_thrifty(
  blamed: [Fault],
  weighed: [Fault],
  fault: Fault,
  gained: Probe,
  pattern: Pattern,
) {
  require is_thrifty(blamed, weighed, pattern) and comes_after(fault, blamed)
  require pattern.allows(fault) and pattern.keys.has(gained) and fault.silences(gained.at)
  require every other in blamed { not other.silences(gained.at) }
  claim is_thrifty(blamed + [fault], weighed + [fault], pattern)

  prove every other in blamed {
    every key in pattern.keys {
      accounts_for(other, key, blamed + [fault]) == accounts_for(other, key, blamed)
    }
  }
}

proof fn singles_stay_thrifty(
  blamed: [Fault],
  singles: [Fault],
  weighed: [Fault],
  pattern: Pattern,
) {
  require pattern.keys.all_distinct(key => key.at) and is_thrifty(blamed, weighed, pattern)
  require singles == unexplained(pattern, blamed).map(key => Fault.joint(key.outermost, key.at))
  claim is_thrifty(blamed + singles, weighed, pattern)
}

// A row is paired with the rival's fault in that row, and any other fault with the rival's
// explanation for one of its keys.
spec fn can_pair(ours: Fault, theirs: Fault, found: [Fault], pattern: Pattern) -> Bool {
  if is_along(ours, :row) { return theirs.line() == ours.line() }
  any key in pattern.keys { accounts_for(ours, key, found) and theirs.silences(key.at) }
}

spec fn partner(ours: Fault, rival: [Fault], found: [Fault], pattern: Pattern) -> Fault {
  rival.first_where(theirs => can_pair(ours, theirs, found, pattern)) else :controller
}

spec fn pairs_once(theirs: Fault, found: [Fault], pattern: Pattern) -> Bool {
  every a in found {
    every b in found {
      if can_pair(a, theirs, found, pattern) and can_pair(b, theirs, found, pattern) { a == b }
    }
  }
}

proof fn rival_pairs_once(
  theirs: Fault,
  rival: [Fault],
  found: [Fault],
  rows: [Fault],
  columns: [Fault],
  pattern: Pattern,
) {
  require is_one_per_line(rows, :row) and is_one_per_line(columns, :column)
  require is_thrifty(found, rows + columns, pattern) and not pattern.working.is_empty()
  require every fault in found {
    if is_along(fault, :row) { rows.has(fault) }
  }

  require is_rival_for(rival, rows, columns, pattern) and rival.has(theirs)
  claim pairs_once(theirs, found, pattern)

  // Some key works, so the rival doesn't blame the controller.
  prove not theirs.silences(pattern.working[0])

  if (rows + columns).first_where(fault => fault.line() == theirs.line()) is some(ours) {
    // We weighed only one fault in that line.
    prove every other in rows + columns {
      if other.line() == theirs.line() { other == ours }
    }

    prove every key in pattern.keys {
      if theirs.silences(key.at) { ours.silences(key.at) and pattern.allows(ours) }
    }

    if found.has(ours) {
      // Our fault in the same line has left none of its keys for another to account for.
      prove every other in found {
        if can_pair(other, theirs, found, pattern) { other == ours }
      }
    } else {
      // The line was passed over because it had at most one key left.
      prove saves_nothing(ours, found, pattern)
      prove every other in found {
        if can_pair(other, theirs, found, pattern) { not is_along(other, :row) }
      }
    }
  }
}

proof fn thrifty_beats_rivals(found: [Fault], rows: [Fault], columns: [Fault], pattern: Pattern) {
  require is_one_per_line(rows, :row) and is_one_per_line(columns, :column)
  require is_thrifty(found, rows + columns, pattern) and not pattern.working.is_empty()
  require every fault in found {
    if is_along(fault, :row) { rows.has(fault) }
  }

  claim beats_rivals(found.size, rows, columns, pattern)

  prove every rival: List<Fault> {
    if is_rival_for(rival, rows, columns, pattern) { found.size <= rival.size }
  } by {
    prove every ours in found {
      any theirs in rival { can_pair(ours, theirs, found, pattern) }
    }

    prove every theirs in rival { pairs_once(theirs, found, pattern) } by {
      rival_pairs_once(theirs, rival, found, rows, columns, pattern)
    }

    pigeonhole(found, ours => partner(ours, rival, found, pattern), rival)
  }
}

proof fn best_choice_is_smallest(
  best: [Fault],
  choices: [List<Fault>],
  all_rows: [Fault],
  columns: [Fault],
  pattern: Pattern,
) {
  require is_one_per_line(all_rows, :row) and reach_furthest(all_rows, :row, pattern)
  require is_one_per_line(columns, :column) and reach_furthest(columns, :column, pattern)
  require has_every_subset(choices, all_rows)
  require every rows in choices { beats_rivals(best.size, rows, columns, pattern) }
  claim is_smallest(best, pattern)

  prove every rival: List<Fault> {
    if explains(rival, pattern) { best.size <= rival.size }
  } by {
    // The choice that beats this rival is the one that has the same rows.
    prove every rows in choices {
      if is_overlap(rows, all_rows, rival) { is_rival_for(rival, rows, columns, pattern) }
    }
  }
}
