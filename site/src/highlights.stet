// Which side of the board each step is done from, and which holes it marks.
import ./faults { Fault }
import ./matrix { Line, Position }
import ./parts { Part }
import ./pcb { Hole, Pcb }
import ./sides { Area, Point, Side, Spot }
import ./steps { Step }

pub fn side_for(step: Step) -> Side {
  // A socket is on the back, whatever is done to it. Switches and stabilizers are on the front.
  claim if part_in_hand(step) is some((part, _)) and part != :diode {
    (result == :back) == (part == :socket)
  }

  // A diode goes in from the back and the controller from the front. Each is soldered on the other
  // side.
  claim if step is :place_diodes(_) | :repair(:dud(:diode, _)) { result == :back }
  claim if step is :fit(:diode, _) | :repair(:joint(:diode, _)) { result == :front }
  claim if step is :place_controller { result == :front }
  claim if step is :solder_controller | :repair(:controller | :pin(_)) { result == :back }

  // A wire goes on the back, where no switch is in its way, and keys are tried from the front.
  claim if step is :repair(:gap(_, _)) { result == :back }
  claim if step is :checkpoint(_) | :finished { result == :front }

  match step {
    :place_controller | :try_stabilizer(_) | :checkpoint(_) | :finished => :front
    :solder_controller | :place_diodes(_) => :back
    // A diode is soldered on the front, but its body is on the back.
    :repair(:controller | :pin(_) | :gap(_, _) | :dud(:diode, _)) => :back
    :fit(part, _) | :remove(part, _) | :repair(:joint(part, _) | :dud(part, _)) => if part
        == :socket {
      :back
    } else {
      :front
    }
  }
}

pub fn holes_for(board: Pcb, step: Step) -> List<Hole> {
  // Whatever is done to a key's part, the holes are that part's own.
  claim if part_in_hand(step) is some((part, at)) {
    match part {
      :diode => result == [:pad(at, :anode), :pad(at, :cathode)]
      :socket | :switch => result == [:pad(at, :switch_in), :pad(at, :switch_out)]
      :stabilizer => result.all(hole => hole is :mount(key, _, _) and key == at)
        and result.size == if board.layout.key_at(at).needs_stabilizer() { 4 } else { 0 }
    }
  }

  claim if step is :place_diodes(row) {
    every hole: Hole {
      result.has(hole) == any key in board.layout.keys() {
        key.at.row == row and (hole == :pad(key.at, :anode) or hole == :pad(key.at, :cathode))
      }
    }
  }

  // The power comes in by two of the controller's pins that no row or column uses.
  claim if step == :repair(:controller) {
    result.size == 2
      and result[0] != result[1]
      and every hole in result { is_spare_pin(board, hole) }
  }

  claim if step is :repair(:pin(line)) { result == [:pin(line.axis, line.index)] }

  // A wire that strayed off its row or column would short two of them together.
  claim if step is :repair(:gap(axis, before)) {
    result.size == 2
      and result[0] != result[1]
      and result[1] is :pad(at, _)
      and at == before
      and every hole in result { is_on_line(hole, before.line(axis)) }
  }

  match step {
    :place_controller | :solder_controller => board.pins()
    :place_diodes(index) => board.layout.keys_on(Line { axis: :row, index })
      .flat_map(key => holes_of(board, :diode, key.at))
    :fit(part, at) | :remove(part, at) => holes_of(board, part, at)
    :try_stabilizer(at) => holes_of(board, :stabilizer, at)
    :repair(fault) => holes_to_mend(board, fault)
    :checkpoint(_) | :finished => []
  }
}

spec fn part_in_hand(step: Step) -> (Part, Position)? {
  match step {
    :fit(part, at) | :remove(part, at) | :repair(:joint(part, at) | :dud(part, at)) => (part, at)
    :try_stabilizer(at) => (Part.stabilizer, at)
    else => none
  }
}

spec fn is_spare_pin(board: Pcb, hole: Hole) -> Bool {
  hole is :pin(_, slot) and 0 <= slot < board.pins_in_row and every key in board.layout.keys() {
    not is_on_line(hole, key.at.line(:row)) and not is_on_line(hole, key.at.line(:column))
  }
}

spec fn is_on_line(hole: Hole, line: Line) -> Bool {
  match hole {
    :pin(axis, slot) => axis == line.axis and slot == line.index
    :pad(at, :cathode) => line == at.line(:row)
    :pad(at, :column_via) => line == at.line(:column)
    else => false
  }
}

fn holes_to_mend(board: Pcb, fault: Fault) -> List<Hole> {
  match fault {
    :controller => board.power_pins()
    :pin(line) => [pcb.pin_of(line)]
    :gap(axis, before) => {
      (from, to) = board.link(axis, before)
      [from, to]
    }
    :joint(part, at) | :dud(part, at) => holes_of(board, part, at)
  }
}

fn holes_of(board: Pcb, part: Part, at: Position) -> List<Hole> {
  match part {
    :diode => [:pad(at, :anode), :pad(at, :cathode)]
    :socket | :switch => [:pad(at, :switch_in), :pad(at, :switch_out)]
    :stabilizer => pcb.mounts(board.layout.key_at(at))
  }
}

// A round ring would hide a square pad's corners, so that pad's ring is square too.
pub data Ring { center: Spot, radius: Int, is_square: Bool }

pub fn rings(board: Pcb, step: Step, side: Side) -> List<Ring> {
  // A highlight marks the same physical hole from either side.
  claim result.size == holes_for(board, step).size
  claim every i, hole in holes_for(board, step) {
    is_over(result[i].center, board.locate(hole), side, board.width)
  }

  holes_for(board, step).map(hole => Ring {
    center: board.spot(hole, side),
    radius: hole.radius() + if hole.has_square_pad() { 12 } else { 9 },
    is_square: hole.has_square_pad(),
  })
}

// The spot is as far from the top edge and from the USB edge as the point is. The USB edge is on
// the left from the front, and on the right from the back.
spec fn is_over(spot: Spot, point: Point, side: Side, board_width: Int) -> Bool {
  to_usb_edge = match side {
    :front => spot.x
    :back => board_width - spot.x
  }

  to_usb_edge == point.from_usb and spot.y == point.from_top
}

// A square round a step's rings. If they're spread too far to magnify, it has just the first few.
pub fn close_up(board: Pcb, step: Step, side: Side) -> Area? {
  all = rings(board, step, side).map(ring => ring.center)
  first = try all.first()
  centers = all.filter(spot => max((spot.x - first.x).abs(), (spot.y - first.y).abs()) < 380)
  (xs, ys) = (centers.map(spot => spot.x), centers.map(spot => spot.y))
  (left, right, top, bottom) = (try xs.min(), try xs.max(), try ys.min(), try ys.max())
  size = max(right - left, bottom - top) + 220
  Area { x: (left + right - size) / 2, y: (top + bottom - size) / 2, width: size, height: size }
}
