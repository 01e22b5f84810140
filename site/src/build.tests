import ./helpers { at, built_up_to, end_checkpoint, row_pin, with_dead }

// Two for the controller, one a row, three a key, two a stabilizer and three checkpoints.
expect Layout.all.map(layout => Build(layout).forecast().size) == [35, 67, 152, 203]

test "a checkpoint can't be skipped" {
  var build = built_up_to(:macropad, :diode)
  build.advance()
  expect build.next() == :checkpoint(:diode)
}

test "a dead row is repaired and tested again before any socket goes on" {
  build = with_dead(:diode, [at(1, 0), at(1, 1), at(1, 2)])
  expect build.forecast()[..3]
    == [:repair(row_pin(1)), :checkpoint(:diode), :fit(:socket, at(0, 0))]
}

test "a buried diode is uncovered, and each layer is tested as it goes back on" {
  var build = built_up_to(:macropad, :switch)
  key = at(1, 1)
  for _ in 0..20 {
    if build.search.repairs.has(:joint(:diode, key)) { break }
    if build.next() is :checkpoint(_) {
      end_checkpoint(edit build, build.layout.positions().filter(other => other != key))
    } else {
      build.advance()
    }
  }

  expect build.forecast() == [
    :remove(:socket, key), :repair(:joint(:diode, key)), :checkpoint(:diode),
    :fit(:socket, key), :checkpoint(:socket), :fit(:switch, key), :checkpoint(:switch),
  ]
}

test "a key that had passed, and is then marked dead, has to respond again" {
  part = each(Part.diode, Part.socket, Part.switch)
  var build = with_dead(part, [at(2, 2)])
  build.advance()

  // Reflowing a pin touches none of the keys' own parts, so only their marks can make them
  // untested.
  end_checkpoint(edit build, build.layout.positions().filter(key => key.row != 0))
  expect build.forecast()[..2] == [:repair(row_pin(0)), :checkpoint(part)]
}
