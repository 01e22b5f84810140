import ./helpers { at, journal_at_repair, journal_up_to, row_pin }

// Builds without a fault, as far as the checkpoint for this part.
fn built_up_to(layout: Layout, part: Part) -> Build {
  journal_up_to(layout, :checkpoint(part)).replay().build
}

// Two for the controller, one a row, three a key, two a stabilizer and three checkpoints.
expect Layout.all.map(layout => Build(layout).forecast().size) == [35, 67, 152, 203]

test "a checkpoint can't be skipped" {
  var build = built_up_to(:macropad, :diode)
  build.advance()
  expect build.next() == :checkpoint(:diode)
}

test "a dead row is repaired and tested again before any socket goes on" {
  var build = built_up_to(:macropad, :diode)
  build.record(build.layout.positions().filter(key => key.row != 1))
  expect build.forecast()[..3]
    == [:repair(row_pin(1)), :checkpoint(:diode), :fit(:socket, at(0, 0))]
}

test "a buried diode is uncovered, and each layer is tested as it goes back on" {
  var build = built_up_to(:macropad, :switch)
  key = at(1, 1)
  for _ in 0..20 {
    if build.repairs.has(:joint(:diode, key)) { break }
    if build.next() is :checkpoint(_) {
      build.record(build.layout.positions().filter(other => other != key))
    } else {
      build.advance()
    }
  }

  expect build.forecast() == [
    :remove(:socket, key), :repair(:joint(:diode, key)), :checkpoint(:diode),
    :fit(:socket, key), :checkpoint(:socket), :fit(:switch, key), :checkpoint(:switch),
  ]
}

test "a key that had passed, and is then marked dead, has to respond again" {
  part = each(Part.diode, Part.socket, Part.switch)
  var build = built_up_to(:macropad, part)
  build.record(build.layout.positions().filter(key => key != at(2, 2)))
  build.advance()

  // Reflowing a pin touches none of the keys' own parts, so only their marks can make them
  // untested.
  build.record(build.layout.positions().filter(key => key.row != 0))
  expect build.forecast()[..2] == [:repair(row_pin(0)), :checkpoint(part)]
}

// A macropad on which just these keys were dead at this part's checkpoint.
fn with_dead(part: Part, dead: [Position]) -> Build {
  journal_at_repair(:macropad, part, dead).replay().build
}

test "clearing a suspect chooses all the repairs again, as if its repair had failed" {
  (s, x) = (at(1, 1), at(2, 1))
  var build = with_dead(:diode, [s, x])
  expect build.repairs == [:gap(:column, s)]
  build.clear()
  expect build.repairs == [:joint(:diode, s), :joint(:diode, x)]
  build.clear()
  expect build.repairs == [:dud(:diode, s), :joint(:diode, x)]
}

test "once one dead key has no suspect left, clearing leaves the other repairs as they are" {
  (q, s) = (at(0, 0), at(1, 1))
  var build = with_dead(:diode, [q, s])
  for _ in 0..2 { build.clear() }
  expect build.repairs == [:joint(:diode, s)]
  build.clear()
  expect build.next() == :checkpoint(:diode)
}

test "a part that came off for a suspect that's then cleared stays off until its key is tried" {
  s = at(1, 1)
  (cleared, removed, waiting) = each((2, 1, Part.socket), (4, 1, Part.socket), (4, 2, Part.diode))
  var build = with_dead(:switch, [s])
  for _ in 0..cleared { build.clear() }
  for _ in 0..removed { build.advance() }
  build.clear()
  expect build.next() == :checkpoint(waiting) and not build.passed().has(s)
}

test "a choice drops the repairs whose keys it would all silence, and keeps the others" {
  (a, s, d, c) = (at(1, 0), at(1, 1), at(1, 2), at(2, 2))
  var build = with_dead(:diode, [a, s, d, c])
  for _ in 0..3 { build.clear() }
  expect build.repairs == [a, s, d, c].map(key => Fault.joint(:diode, key))
  expect build.choose(Cause { faults: [row_pin(1)] })
  expect build.repairs == [row_pin(1), :joint(:diode, c)]
}

test "after a choice, clearing a suspect drops just its own repair" {
  var build = with_dead(:diode, [at(1, 0), at(1, 1), at(1, 2)])
  duds = [at(1, 0), at(1, 1), at(1, 2)].map(key => Fault.dud(:diode, key))
  expect build.choose(Cause { faults: duds })
  build.clear()
  expect build.repairs == duds[1..]
}

test "whatever covers a chosen part comes off first, a key at a time" {
  (s, x) = (at(1, 1), at(2, 1))
  var build = with_dead(:switch, [s, x])
  expect build.choose(Cause { faults: [:joint(:diode, s), :joint(:diode, x)] })
  expect build.forecast()[..7] == [
    :remove(:switch, s), :remove(:socket, s), :repair(:joint(:diode, s)),
    :remove(:switch, x), :remove(:socket, x), :repair(:joint(:diode, x)),
    :checkpoint(:diode),
  ]
}

test "a switch that's off stays off until its key is tried, though the wiring is then chosen" {
  c = at(2, 2)
  var build = with_dead(:switch, [c])
  expect build.choose(Cause { faults: [:joint(:socket, c)] })
  build.advance()
  expect build.choose(Cause { faults: [:gap(:row, c)] })
  expect build.forecast()[..3] == [:repair(:gap(:row, c)), :checkpoint(:socket), :fit(:switch, c)]
}

test "a suspect that's passed over comes up again, even one that was cleared before it was chosen" {
  s = at(1, 1)
  var build = with_dead(:socket, [s])
  build.clear()
  for fault in [Fault.joint(:socket, s), Fault.dud(:socket, s)] {
    expect build.choose(Cause { faults: [fault] })
  }

  build.advance()
  build.record(build.working)
  expect build.repairs == [:joint(:socket, s)]
}

test "a key is left out of every part's causes once any part of its own has been repaired" {
  var build = with_dead(:switch, [at(0, 0), at(1, 0), at(1, 1), at(1, 2), at(2, 0)])
  expect build.choose(build.other_causes()[1]) and build.suspect() == :joint(:switch, at(1, 0))
  for _ in 0..3 { build.advance() }
  expect build.suspect() == helpers.column_pin(0)
  expect build.other_causes().last()?.faults
    == [Fault.dud(:diode, at(0, 0)), :dud(:diode, at(2, 0))]
}

// Follows the steps, with S dead or not at each checkpoint in turn. Returns the faults repaired.
fn search(edit build: Build, is_dead: [Bool]) -> List<Fault> {
  var repaired = List<Fault>()
  for dead in is_dead {
    build.record(build.layout.positions().filter(key => not (dead and key == at(1, 1))))
    while build.next() is not (:checkpoint(_) | :finished) {
      if build.next() is :repair(fault) { repaired.push(fault) }
      build.advance()
    }
  }

  repaired
}

test "only the part that a key dies under again has its joint redone" {
  s = at(1, 1)
  var build = built_up_to(:macropad, :switch)
  expect search(edit build, [true; 5]).last() == :joint(:diode, s)
  (is_dead, redone): (List<Bool>, Part) =
    each(([false, true, true], Part.socket), ([false, false, true, true], Part.switch))
  expect search(edit build, is_dead) == [:joint(redone, s), :dud(:diode, s)]
}

test "what was cleared is still set aside once the switch is back on" {
  s = at(1, 1)
  var build = with_dead(:switch, [s])
  for _ in 0..2 { build.clear() }
  for _ in 0..2 { build.advance() }
  expect search(edit build, [false, true, true]) == [:joint(:switch, s), :dud(:socket, s)]
}

test "a socket that came soldered is one of the parts that its key died with" {
  s = at(1, 1)
  presoldered = Presoldered { diodes: true, sockets: true }
  var build = journal_up_to(:macropad, :checkpoint(:diode), presoldered: presoldered).replay().build
  expect search(edit build, [true, false, true, true, true])
    == [:joint(:diode, s), :joint(:socket, s), :dud(:socket, s), :dud(:diode, s)]
}

test "a search that was carried on starts over once it has run out" {
  s = at(1, 1)
  var build = built_up_to(:macropad, :switch)
  expect search(edit build, [true; 6]).last() == :dud(:diode, s)
  expect search(edit build, [false, false, true, true, true])
    == [:joint(:switch, s), :joint(:switch, s), :dud(:switch, s)]
}
