// The causes that the builder can name in place of a suspect.
import json { Json }
import ./diagnosis
import ./faults { Fault, Pattern }
import ./matrix { Position }
import ./parts { Part, Stack }

// One fault in the wiring, or the same fault in one part at several keys, in soldering order.
pub data Cause { faults: List<Fault> }
Cause is Json

pub fn Cause.silences(self, key: Position) -> Bool { @faults.any(fault => fault.silences(key)) }

// `mended` has the keys whose own parts have been repaired since the pattern was found.
pub fn other_than(
  suspect: Fault,
  pattern: Pattern,
  stacks: Map<Position, Stack>,
  mended: [Position],
) -> List<Cause> {
  keys = stacks.keys().filter(at => suspect.silences(at))
  wiring = diagnosis.shared_faults(pattern).filter(fault => keys.all(at => fault.silences(at)))
  var found = wiring.map(fault => Cause { faults: [fault] })
  unmended = keys.filter(at => not mended.has(at))
  for part in [Part.switch, Part.socket, Part.diode] {
    if unmended.is_empty() or not keys.all(at => stacks[at].has(part)) { continue }
    found.push(Cause { faults: unmended.map(at => Fault.joint(part, at)) })
    found.push(Cause { faults: unmended.map(at => Fault.dud(part, at)) })
  }

  found.filter(cause => cause.faults != [suspect])
}
