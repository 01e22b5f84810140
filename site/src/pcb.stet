// The circuit board for a layout: where its holes are drilled, and where its tracks run.
import ./layouts { Key, Layout }
import ./matrix { Axis, Line, Position }
import ./sides { Area, Point, Side, Spot }

const quarter_key = 48
const key_gap = 12
const usb_margin = 80
const margin = 32
const first_pin = Point { from_usb: 92, from_top: 88 }
const pin_pitch = 28
const pin_rows_apart = 120
const track_pitch = 8

// The holes that every key has. Its signal goes from the column, through the switch and the diode,
// to the row.
pub table Pad | across: Int | down: Int | radius: Int {
  column_via  | -76         | 24        | 6
  switch_in   | -38         | -25       | 12
  switch_out  | 25          | -51       | 12
  anode       | 44          | -18       | 6
  cathode     | 44          | 58        | 6
  post        | 0           | 0         | 18
}

pub type Hole =
  | pad(at: Position, pad: Pad)
  // The controller has two rows of pins. One serves the matrix's rows, and the other its columns.
  | pin(axis: Axis, slot: Int)
  | mount(at: Position, across: Int, down: Int)

pub fn Hole.radius(self) -> Int {
  match self {
    :pad(_, pad) => pad.radius
    :pin(_, _) => 5
    :mount(_, _, _) => 13
  }
}

// A diode's band goes at its square pad.
pub fn Hole.has_square_pad(self) -> Bool { self is :pad(_, :cathode) }

pub type Pcb {
  pub readonly layout: Layout,
  pub readonly width: Int,
  pub readonly height: Int,
  pub readonly pins_in_row: Size,
  keys_top: Int,
}
  claim @pins_in_row >= 12

pub fn Pcb.new(layout: Layout) -> Pcb {
  columns = layout.lines(:column).size
  keys_top = first_pin.from_top + pin_rows_apart + margin + columns * track_pitch
  Pcb {
    layout,
    width: usb_margin + layout.width() * quarter_key + margin,
    height: keys_top + layout.lines(:row).size * 4 * quarter_key + margin,
    pins_in_row: max(columns, 12),
    keys_top,
  }
}

pub fn Pcb.center(self, at: Position) -> Point {
  key = @layout.key_at(at)
  Point {
    from_usb: usb_margin + key.left * quarter_key + key.width * quarter_key / 2,
    from_top: @keys_top + Int(at.row) * 4 * quarter_key + key.height * quarter_key / 2,
  }
}

// The room that a key's cap takes up.
pub fn Pcb.key_area(self, at: Position, side: Side) -> Area {
  key = @layout.key_at(at)
  middle = @center(at).seen_from(side, @width)
  (width, height) = (key.width * quarter_key - key_gap, key.height * quarter_key - key_gap)
  Area { x: middle.x - width / 2, y: middle.y - height / 2, width, height }
}

pub fn Pcb.locate(self, hole: Hole) -> Point {
  match hole {
    :pad(at, pad) => @center(at).moved(pad.across, pad.down)
    :pin(axis, slot) =>
      first_pin.moved(slot * pin_pitch, if axis == :row { 0 } else { pin_rows_apart })
    :mount(at, across, down) => @center(at).moved(across, down)
  }
}

pub fn Pcb.spot(self, hole: Hole, side: Side) -> Spot { @locate(hole).seen_from(side, @width) }

pub fn Pcb.pins(self) -> List<Hole> {
  Axis.all.flat_map(axis => List.filled_by(@pins_in_row, slot => Hole.pin(axis, slot)))
}

pub fn Pcb.power_pins(self) -> List<Hole> {
  [:pin(:row, @pins_in_row - 2), :pin(:row, @pins_in_row - 1)]
}

pub fn pin_of(line: Line) -> Hole { :pin(line.axis, line.index) }

// How far each end of a stabilizer is from the middle of its key.
pub fn stabilizer_reach(key: Key) -> Int {
  if key.width >= 24 { 504 } else { 120 }
}

// The holes that a key's stabilizer clips into.
pub fn mounts(key: Key) -> List<Hole> {
  if not key.needs_stabilizer() { return [] }
  var holes = List<Hole>()
  for along in [-stabilizer_reach(key), stabilizer_reach(key)] {
    for aside in [-56, 30] {
      holes.push(
        if key.is_tall() { :mount(key.at, aside, along) } else { :mount(key.at, along, aside) }
      )
    }
  }

  holes
}

// Where a key joins its row or its column. On the back, no part ever covers these holes.
fn tap(axis: Axis, at: Position) -> Hole {
  :pad(at, if axis == :row { :cathode } else { :column_via })
}

// The two ends of the piece of track that brings a row or a column to this key.
pub fn Pcb.link(self, axis: Axis, at: Position) -> (Hole, Hole) {
  from = @layout.key_before(axis, at).map(key => tap(axis, key.at)) else pin_of(at.line(axis))
  (from, tap(axis, at))
}

// The corners of that piece of track.
pub fn Pcb.track(self, axis: Axis, at: Position) -> List<Point> {
  (start, end) = @link(axis, at)
  (from, to) = (@locate(start), @locate(end))
  corners = match start {
    :pin(:row, slot) => round_the_edge(from, to, slot)
    :pin(:column, slot) => step_across(from, to, @keys_top - (slot + 1) * track_pitch)
    _ if axis == :row => step_down(from, to, to.from_usb - 142)
    else => [from.moved(0, 52), to.moved(0, -104)]
  }

  [from] + corners + [to]
}

// Rows leave the top of the controller and run down the USB edge, with the lowest one outermost.
fn round_the_edge(from: Point, to: Point, lane: Int) -> List<Point> {
  above = from.moved(0, -34 - lane * track_pitch)
  [above] + step_down(above, to, usb_margin - 26 - lane * track_pitch)
}

fn step_across(from: Point, to: Point, from_top: Int) -> List<Point> {
  [Point { ..from, from_top }, Point { ..to, from_top }]
}

fn step_down(from: Point, to: Point, from_usb: Int) -> List<Point> {
  [Point { ..from, from_usb }, Point { ..to, from_usb }]
}
