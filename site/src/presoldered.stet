// The parts that were on the board when the kit's box was opened.
import json { Json }
import ./parts { Part }

// Diodes means the one at every key.
pub data Presoldered { controller: Bool = false, diodes: Bool = false }
Presoldered is Json

pub fn Presoldered.has(self, part: Part) -> Bool { part == :diode and @diodes }
