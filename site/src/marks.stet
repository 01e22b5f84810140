// What the builder has found out about each key at a checkpoint.
import json { Json }
import ./matrix { Position }

pub table Mark | label: Str {
  untried      | "not tried"
  responds     | "responds"
  dead         | "dead"
}

pub Mark is Json

pub fn Mark.after_click(self) -> Mark {
  if self == :responds { :dead } else { :responds }
}

pub data Marks { by_key: Map<Position, Mark> }

pub fn Marks.of(self, at: Position) -> Mark { @by_key.get(at) else :untried }

pub fn Marks.keys(self, wanted: Mark) -> List<Position> {
  claim every at: Position { result.has(at) == (@by_key.get(at) == wanted) }

  @by_key.keys().filter(at => @of(at) == wanted)
}

pub fn Marks.is_complete(self) -> Bool {
  claim result == every _, mark in @by_key { mark != :untried }

  @keys(:untried).is_empty()
}

pub fn Marks.set(edit self, keys: [Position], new: Mark) {
  claim every at: Position { @by_key.has(at) == (old @by_key).has(at) }
  claim every at, was in old @by_key {
    @of(at) == if keys.has(at) { new } else { was }
  }

  for at, edit mark in @by_key {
    if keys.has(at) { mark = new }
  }
}

// These marks, with each of the given keys taken to respond unless it has been tried.
pub fn Marks.trusting(self, keys: [Position]) -> Marks {
  claim every at: Position { result.by_key.has(at) == @by_key.has(at) }
  claim every at, mark in @by_key {
    result.of(at) == if mark == :untried and keys.has(at) { :responds } else { mark }
  }

  var filled = copy self
  filled.set(keys.filter(at => @of(at) == :untried), :responds)
  filled
}

// Whether a key of this one's row or column is dead, in which case their shared wiring may be too.
pub fn Marks.casts_doubt_on(self, at: Position) -> Bool {
  claim result == any other, mark in @by_key {
    mark == :dead and (other.row == at.row or other.column == at.column)
  }

  (row, column) = (at.line(:row), at.line(:column))
  @by_key.any((other, mark) => mark == :dead and (row.has(other) or column.has(other)))
}
