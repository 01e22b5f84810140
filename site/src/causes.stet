// The causes that the builder can name in place of a suspect.
import json { Json }
import ./diagnosis
import ./faults { Fault, Pattern }
import ./matrix { Position }
import ./parts { Part, Stack }

// One fault in the wiring, or the same fault in one part at several keys, in soldering order.
pub data Cause { faults: List<Fault> }
Cause is Json

pub fn Cause.silences(self, key: Position) -> Bool { @faults.any(fault => fault.silences(key)) }

// `mended` has the keys whose own parts have been repaired since the pattern was found.
pub fn other_than(
  suspect: Fault,
  pattern: Pattern,
  stacks: Map<Position, Stack>,
  mended: [Position],
) -> List<Cause> {
  proved require pattern.allows(suspect)
  claim every cause in result { not cause.faults.is_empty() and cause.faults != [suspect] }

  // Nothing is offered that would have silenced a key that responded.
  claim every cause in result {
    every fault in cause.faults { pattern.allows(fault) }
  }

  // A fault in the wiring accounts for all of the suspect's keys. A part is one that's on the
  // board, at one of those keys, and that key hasn't been repaired.
  claim every cause in result {
    every fault in cause.faults {
      if fault.culprit() is some((part, at)) {
        part != :stabilizer
          and stacks.has(at)
          and stacks[at].relies_on(part)
          and suspect.silences(at)
          and not mended.has(at)
      } else {
        every at, _ in stacks { fault.silences(at) or not suspect.silences(at) }
      }
    }
  }

  claim every cause in result { diagnosis.blames_keys_once(cause.faults) }

  keys = stacks.keys().filter(at => suspect.silences(at))
  wiring = diagnosis.shared_faults(pattern).filter(fault => keys.all(at => fault.silences(at)))
  var found = wiring.map(fault => Cause { faults: [fault] })
  unmended = keys.filter(at => not mended.has(at))
  for part in [Part.switch, Part.socket, Part.diode] {
    if unmended.is_empty() or not keys.all(at => stacks[at].relies_on(part)) { continue }
    found.push(Cause { faults: unmended.map(at => Fault.joint(part, at)) })
    found.push(Cause { faults: unmended.map(at => Fault.dud(part, at)) })
  }

  found.filter(cause => cause.faults != [suspect])
}
