// What can go wrong with a board, and which keys each fault silences.
import json { Json }
import ./matrix { Axis, Line, Position }
import ./parts { Part }

pub type Fault =
  // The controller has no power, or no connection to the computer.
  | controller
  // The joint where a row or a column meets the controller is bad.
  | pin(Line)
  // A row or a column is broken where it arrives at a key.
  | gap(axis: Axis, before: Position)
  // One key's part isn't making contact.
  | joint(part: Part, at: Position)
  // One key's part is broken, or is in backwards.
  | dud(part: Part, at: Position)

pub Fault is Json

pub fn Fault.silences(self, key: Position) -> Bool {
  // The other claims about dead keys all rest on this, so it's said again in rows and columns.
  claim result == match self {
    :controller => true
    :pin(line) => line.index == if line.axis == :row { key.row } else { key.column }
    :gap(:row, before) => key.row == before.row and key.column >= before.column
    :gap(:column, before) => key.column == before.column and key.row >= before.row
    :joint(_, at) | :dud(_, at) => key.row == at.row and key.column == at.column
  }

  match self {
    :controller => true
    :pin(line) => line.has(key)
    :gap(axis, before) => before.line(axis).has(key) and key.along(axis) >= before.along(axis)
    :joint(_, at) | :dud(_, at) => key == at
  }
}

// The part to blame, unless the fault is in wiring that keys share.
pub fn Fault.culprit(self) -> (Part, Position)? {
  match self {
    :joint(part, at) | :dud(part, at) => (part, at)
    :controller | :pin(_) | :gap(_, _) => none
  }
}

// The row or the column that the fault is in, if it's in one.
pub fn Fault.line(self) -> Line? {
  match self {
    :pin(line) => line
    :gap(axis, before) => before.line(axis)
    :controller | :joint(_, _) | :dud(_, _) => none
  }
}

// A key that was tried, and the outermost part that it had at the time.
pub data Probe { at: Position, outermost: Part }

// What a checkpoint found. Any key that isn't working is dead.
pub data Pattern { keys: List<Probe>, working: List<Position> }

pub fn Pattern.dead(self) -> List<Probe> { @keys.filter(key => not @working.has(key.at)) }

// A fault is ruled out by any working key that it would have silenced.
pub fn Pattern.allows(self, fault: Fault) -> Bool { not @working.any(at => fault.silences(at)) }
