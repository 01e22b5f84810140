// Keys are wired in a grid. The controller has one pin for each row and each column, and the track
// from that pin visits the line's keys in turn: left to right, or top to bottom.
import json { Json }

// Where a key is wired, counting from 0. No two keys of a layout share a position.
pub data Position { row: u8, column: u8 }
Position is Json

pub type Axis = row | column
pub Axis is Json

pub data Line { axis: Axis, index: u8 }
Line is Json

pub fn Position.line(self, axis: Axis) -> Line {
  Line { axis, index: if axis == :row { @row } else { @column } }
}

// How far this key is from the controller, along its row or its column.
pub fn Position.along(self, axis: Axis) -> u8 {
  if axis == :row { @column } else { @row }
}

pub fn Line.has(self, at: Position) -> Bool { at.line(@axis) == self }

// The rows, or the columns, that these keys are on. Each is listed once.
pub fn lines_through(positions: [Position], axis: Axis) -> List<Line> {
  claim every line in result { line.axis == axis }
  claim every at in positions { result.has(at.line(axis)) }
  claim result.all_distinct(line => line)

  var lines = List<Line>()
  for at in positions {
    if not lines.has(at.line(axis)) { lines.push(at.line(axis)) }
  }

  lines
}
