// The parts that were on the board when the kit's box was opened.
import json { Json }
import ./parts { Part }
import ./steps { Step }

// Diodes and sockets are at every key. No diode can be fitted under a socket, so a build can't
// start with the sockets alone.
pub data Presoldered { controller: Bool = false, diodes: Bool = false, sockets: Bool = false }
  where diodes or not sockets

Presoldered is Json

pub fn from_ticks(controller: Bool, diodes: Bool, sockets: Bool) -> Presoldered? {
  claim (result is none) == (sockets and not diodes)
  claim if result is some(kit) {
    (kit.controller, kit.diodes, kit.sockets) == (controller, diodes, sockets)
  }

  if sockets and not diodes { none } else { Presoldered { controller, diodes, sockets } }
}

pub spec fn Presoldered.has(self, part: Part) -> Bool {
  (part == :diode and @diodes) or (part == :socket and @sockets)
}

// Whether this step would place or solder a part that came soldered.
pub spec fn Presoldered.includes(self, step: Step) -> Bool {
  match step {
    :place_controller | :solder_controller => @controller
    :place_diodes(_) | :fit(:diode, _) => @diodes
    :fit(:socket, _) => @sockets
    else => false
  }
}
