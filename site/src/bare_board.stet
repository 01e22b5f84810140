// One side of the circuit board, as it comes out of the box.
import ./layouts { Key }
import ./matrix { Axis, Position }
import ./pcb { Hole, Pad, Pcb }
import ./sides { Point, Side }

pub view BareBoard(board: Pcb, side: Side) {
  <rect class="substrate substrate-{side.name}" width={board.width} height={board.height} rx="30"/>
  for key in board.layout.keys() key key.at { <Footprint board={board} side={side} site={key}/> }
  for i, pin in board.pins() key i { <Drilled board={board} side={side} hole={pin}/> }

  stamp = Point { from_usb: board.width - 130, from_top: 150 }.seen_from(side, board.width)

  <text class="stamp" x={stamp.x} y={stamp.y}>{side.title}</text>
}

pub view Footprint(board: Pcb, side: Side, site: Key) {
  <KeyRect board={board} side={side} at={site.at} class="key-outline"/>

  // Columns run on the front and rows on the back. The far side's tracks show faintly through.
  for axis in Axis.all {
    <polyline
      class="track"
      class.far={(axis == :row) == (side == :front)}
      points={polyline(board, board.track(axis, site.at), side)}
    />
  }

  for (from, to) in [(Pad.column_via, Pad.switch_in), (Pad.switch_out, Pad.anode)] key from {
    ends = [board.locate(:pad(site.at, from)), board.locate(:pad(site.at, to))]
    <polyline class="track" class.far={side == :front} points={polyline(board, ends, side)}/>
  }

  for pad in Pad.all {
    <Drilled board={board} side={side} hole={:pad(site.at, pad)}/>
  }
  for i, mount in pcb.mounts(site) key i { <Drilled board={board} side={side} hole={mount}/> }

  label = board.center(site.at).moved(-22, 50).seen_from(side, board.width)

  <text
    class="legend"
    class.long={site.legend.char_count() > 3}
    x={label.x}
    y={label.y}
    aria-hidden="true"
  >
    {site.legend}
  </text>
}

pub view KeyRect(board: Pcb, side: Side, at: Position, ...rect) {
  area = board.key_area(at, side)
  <rect x={area.x} y={area.y} width={area.width} height={area.height} rx="18" .../>
}

view Drilled(board: Pcb, side: Side, hole: Hole) {
  spot = board.spot(hole, side)

  if hole.has_square_pad() {
    <rect class="square-pad" x={spot.x - 11} y={spot.y - 11} width="22" height="22"/>
  }

  <circle
    class="hole"
    class.plated={hole is not (:pad(_, :post) | :mount(_, _, _))}
    cx={spot.x}
    cy={spot.y}
    r={hole.radius() + 2}
  />
}

// These points as a polyline takes them.
pub fn polyline(board: Pcb, points: [Point], side: Side) -> Text {
  points.map(point => point.seen_from(side, board.width)).map(spot => "{spot.x},{spot.y}").join(" ")
}
