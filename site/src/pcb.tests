import ./helpers { at }

expect Pcb(:macropad).spot(:pad(at(0, 0), :cathode), :front) == Spot { x: 220, y: 418 }
expect Pcb(:macropad).spot(:pad(at(0, 0), :cathode), :back) == Spot { x: 468, y: 418 }
expect Pcb(:numpad).link(:row, at(2, 0)) == (:pin(:row, 2), :pad(at(2, 0), :cathode))

// The tall + key leaves a hole in the matrix, which the track skips.
expect Pcb(:numpad).link(:column, at(3, 3))
  == (:pad(at(1, 3), :column_via), :pad(at(3, 3), :column_via))

test "every hole is on the board, and clear of the others" {
  board = Pcb(each(Layout.all))
  var holes = board.pins()
  for key in board.layout.keys() {
    holes += Pad.all.map(pad => Hole.pad(key.at, pad)) + mounts(key)
  }

  drilled = holes.map(hole => (board.locate(hole), hole.radius()))
  for i, (point, radius) in drilled {
    expect radius < point.from_usb < board.width - radius
    expect radius < point.from_top < board.height - radius
    for (other, other_radius) in drilled[..i] {
      apart = (point.from_usb - other.from_usb).pow(2) + (point.from_top - other.from_top).pow(2)
      expect apart > (radius + other_radius).pow(2)
    }
  }
}

test "a piece of track joins a key to the nearest one before it, or else to its own pin" {
  (board, axis) = (Pcb(each(Layout.all)), each(Axis.all))
  pad = if axis == :row { Pad.cathode } else { Pad.column_via }
  for line in board.layout.lines(axis) {
    var from = Hole.pin(axis, line.index)
    expect board.pins().has(from)
    for key in board.layout.positions().filter(it => line.has(it)) {
      to = Hole.pad(key, pad)
      corners = board.track(axis, key)
      expect board.link(axis, key) == (from, to)
      expect corners.first() == board.locate(from) and corners.last() == board.locate(to)
      from = to
    }
  }
}
