import ./helpers { at, journal_up_to, row_pin }

// Builds without a fault, as far as the checkpoint for this part.
fn built_up_to(layout: Layout, part: Part) -> Build {
  journal_up_to(layout, :checkpoint(part)).replay().build
}

// Two for the controller, one a row, three a key, two a stabilizer and three checkpoints.
expect Layout.all.map(layout => Build(layout).forecast().size) == [35, 67, 152, 203]

test "a checkpoint can't be skipped" {
  var build = built_up_to(:macropad, :diode)
  build.advance()
  expect build.next() == :checkpoint(:diode)
}

test "a dead row is repaired and tested again before any socket goes on" {
  var build = built_up_to(:macropad, :diode)
  build.record(build.layout.positions().filter(key => key.row != 1))
  expect build.forecast()[..3]
    == [:repair(row_pin(1)), :checkpoint(:diode), :fit(:socket, at(0, 0))]
}

test "a buried diode is uncovered, and each layer is tested as it goes back on" {
  var build = built_up_to(:macropad, :switch)
  key = at(1, 1)
  for _ in 0..20 {
    if build.repairs.has(:joint(:diode, key)) { break }
    if build.next() is :checkpoint(_) {
      build.record(build.layout.positions().filter(other => other != key))
    } else {
      build.advance()
    }
  }

  expect build.forecast() == [
    :remove(:socket, key), :repair(:joint(:diode, key)), :checkpoint(:diode),
    :fit(:socket, key), :checkpoint(:socket), :fit(:switch, key), :checkpoint(:switch),
  ]
}

test "a key that had passed, and is then marked dead, has to respond again" {
  part = each(Part.diode, Part.socket, Part.switch)
  var build = built_up_to(:macropad, part)
  build.record(build.layout.positions().filter(key => key != at(2, 2)))
  build.advance()

  // Reflowing a pin touches none of the keys' own parts, so only their marks can make them
  // untested.
  build.record(build.layout.positions().filter(key => key.row != 0))
  expect build.forecast()[..2] == [:repair(row_pin(0)), :checkpoint(part)]
}

// A fault that appears just before one of the first checkpoints, and whose first repair may not
// take.
data Mishap { kind: Fault, key: u8, round: u8, is_stubborn: Bool }

fn Mishap.fault(self, layout: Layout) -> Fault {
  key = layout.positions()[Int(@key) % layout.keys().size]
  match @kind {
    :controller => :controller
    :pin(line) => :pin(key.line(line.axis))
    :gap(axis, _) => :gap(axis, key)
    :joint(part, _) => :joint(part, key)
    :dud(part, _) => :dud(part, key)
  }
}

// A part can only silence its key while it's on the board, and a stabilizer never does.
fn is_felt(build: Build, fault: Fault) -> Bool {
  (part, key) = fault.culprit() else return true
  part != :stabilizer and build.stacks[key].has(part)
}

fn expect_mended(layout: Layout, mishaps: [Mishap]) {
  var build = Build(layout), hidden = List<Fault>(), round = 0
  while build.next() != :finished {
    step = build.next()
    if step is :repair(fault) and hidden.find(fault) is some(index) { _ = hidden.remove(index) }
    if step is not :checkpoint(_) {
      build.advance()
      continue
    }

    for mishap in mishaps.filter(it => Int(it.round) % 8 == round) {
      hidden += List.filled(if mishap.is_stubborn { 2 } else { 1 }, mishap.fault(layout))
    }

    felt = hidden.filter(fault => is_felt(build, fault))
    build.record(layout.positions().filter(key => not felt.any(fault => fault.silences(key))))
    round += 1
    expect round < 100
  }

  expect not hidden.any(fault => is_felt(build, fault))
}

test "following the steps mends whatever is really wrong" (layout: Layout, mishaps: [Mishap; 6]) {
  set_time_limit(120s)
  expect_mended(layout, mishaps)
}

fn mishap_at(kind: Fault, key: u8, round: u8 = 0) -> Mishap {
  Mishap { kind, key, round, is_stubborn: false }
}

test "a bad diode is found, though its row and its column are both broken just beyond it" {
  expect_mended(:macropad, [
    mishap_at(:joint(:diode, at(0, 1)), 1),
    mishap_at(:gap(:row, at(0, 2)), 2),
    mishap_at(:gap(:column, at(1, 1)), 4),
    // These put the searches along the row and the column out of step.
    mishap_at(:controller, 0),
    mishap_at(:gap(:row, at(0, 0)), 0),
    mishap_at(:gap(:row, at(1, 0)), 3, round: 2),
  ])
}
