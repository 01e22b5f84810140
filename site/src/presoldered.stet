// The parts that were on the board when the kit's box was opened.
import json { Json }
import ./parts { Part }

// Diodes and sockets are at every key. No diode can be fitted under a socket, so a build can't
// start with the sockets alone.
pub data Presoldered { controller: Bool = false, diodes: Bool = false, sockets: Bool = false }
  where diodes or not sockets

Presoldered is Json

pub fn from_ticks(controller: Bool, diodes: Bool, sockets: Bool) -> Presoldered? {
  if sockets and not diodes { none } else { Presoldered { controller, diodes, sockets } }
}

pub fn Presoldered.has(self, part: Part) -> Bool {
  (part == :diode and @diodes) or (part == :socket and @sockets)
}
