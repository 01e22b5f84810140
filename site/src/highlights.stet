// Which side of the board each step is done from, and which holes it marks.
import ./faults { Fault }
import ./matrix { Line, Position }
import ./parts { Part }
import ./pcb { Hole, Pcb }
import ./sides { Area, Point, Side, Spot }
import ./steps { Step }

pub fn side_for(step: Step) -> Side {
  match step {
    :place_controller | :try_stabilizer(_) | :checkpoint(_) | :finished => :front
    :solder_controller | :place_diodes(_) => :back
    // A diode is soldered on the front, but its body is on the back.
    :repair(:controller | :pin(_) | :gap(_, _) | :dud(:diode, _)) => :back
    :fit(part, _) | :remove(part, _) | :repair(:joint(part, _) | :dud(part, _)) => if part
        == :socket {
      :back
    } else {
      :front
    }
  }
}

pub fn holes_for(board: Pcb, step: Step) -> List<Hole> {
  match step {
    :place_controller | :solder_controller => board.pins()
    :place_diodes(index) => board.layout.keys_on(Line { axis: :row, index })
      .flat_map(key => holes_of(board, :diode, key.at))
    :fit(part, at) | :remove(part, at) => holes_of(board, part, at)
    :try_stabilizer(at) => holes_of(board, :stabilizer, at)
    :repair(fault) => holes_to_mend(board, fault)
    :checkpoint(_) | :finished => []
  }
}

fn holes_to_mend(board: Pcb, fault: Fault) -> List<Hole> {
  match fault {
    :controller => board.power_pins()
    :pin(line) => [pcb.pin_of(line)]
    :gap(axis, before) => {
      (from, to) = board.link(axis, before)
      [from, to]
    }
    :joint(part, at) | :dud(part, at) => holes_of(board, part, at)
  }
}

fn holes_of(board: Pcb, part: Part, at: Position) -> List<Hole> {
  match part {
    :diode => [:pad(at, :anode), :pad(at, :cathode)]
    :socket | :switch => [:pad(at, :switch_in), :pad(at, :switch_out)]
    :stabilizer => pcb.mounts(board.layout.key_at(at))
  }
}

pub data Ring { center: Spot, radius: Int }

pub fn rings(board: Pcb, step: Step, side: Side) -> List<Ring> {
  // A highlight marks the same physical hole from either side.
  claim result.size == holes_for(board, step).size
  claim every i, hole in holes_for(board, step) {
    is_over(result[i].center, board.locate(hole), side, board.width)
  }

  holes_for(board, step)
    .map(hole => Ring { center: board.spot(hole, side), radius: hole.radius() + 9 })
}

// The spot is as far from the top edge and from the USB edge as the point is. The USB edge is on
// the left from the front, and on the right from the back.
spec fn is_over(spot: Spot, point: Point, side: Side, board_width: Int) -> Bool {
  to_usb_edge = match side {
    :front => spot.x
    :back => board_width - spot.x
  }

  to_usb_edge == point.from_usb and spot.y == point.from_top
}

// A square round a step's rings. If they're spread too far to magnify, it has just the first few.
pub fn close_up(board: Pcb, step: Step, side: Side) -> Area? {
  all = rings(board, step, side).map(ring => ring.center)
  first = try all.first()
  centers = all.filter(spot => max((spot.x - first.x).abs(), (spot.y - first.y).abs()) < 380)
  (xs, ys) = (centers.map(spot => spot.x), centers.map(spot => spot.y))
  (left, right, top, bottom) = (try xs.min(), try xs.max(), try ys.min(), try ys.max())
  size = max(right - left, bottom - top) + 220
  Area { x: (left + right - size) / 2, y: (top + bottom - size) / 2, width: size, height: size }
}
