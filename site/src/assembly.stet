// The parts that are on the board so far, as they look from one side.
import ./build { Build }
import ./layouts { Key }
import ./matrix { Position }
import ./parts { Condition, Part, Stack }
import ./pcb { Hole, Pad, Pcb }
import ./sides { Point, Side }
import ./steps { Step }

pub view Assembly(board: Pcb, side: Side, state: Build, done: List<Step>, due: Step) {
  if state.controller != :missing {
    <Controller board={board} side={side} is_soldered={state.controller != :loose}/>
  }

  for key in board.layout.keys() key key.at {
    stack = state.stacks.get(key.at) else continue
    <KeyParts board={board} side={side} site={key} stack={stack} coming={ghost_at(key.at, due)}/>
  }

  for i, step in done key i {
    if side == :back and step is :repair(:gap(axis, at)) {
      (from, to) = board.link(axis, at)
      <Bridge board={board} from={from} to={to}/>
    }
  }
}

// A part that could go on the wrong way round is drawn faintly while it's due.
fn ghost_at(key: Position, due: Step) -> Part? {
  match due {
    :place_diodes(row) if row == key.row => :diode
    :fit(part, at) if at == key and part != :switch => part
    else => none
  }
}

// Its children are measured from a point of the board, and are mirrored along with the board.
pub view Anchored(board: Pcb, side: Side, origin: Point, children: view()) {
  spot = origin.seen_from(side, board.width)
  direction = origin.moved(1, 0).seen_from(side, board.width).x - spot.x

  <g transform="translate({spot.x} {spot.y}) scale({direction} 1)">children()</g>
}

view KeyParts(board: Pcb, side: Side, site: Key, stack: Stack, coming: Part?) {
  <Anchored board={board} side={side} origin={board.center(site.at)}>
    for part in Part.all.filter(part => stack.has(part) or part == coming) {
      <g class="part-{part.name}" class.coming={not stack.has(part)}>
        match part {
          :diode => <Diode side={side} condition={stack.condition(:diode)}/>
          :socket => <Socket side={side}/>
          :stabilizer => if side == :front { <Stabilizer site={site}/> }
          :switch => <Switch side={side} legend={site.legend}/>
        }
      </g>
    }
  </Anchored>
}

view Diode(side: Side, condition: Condition) {
  (x, top, bottom) = (Pad.anode.across, Pad.anode.down, Pad.cathode.down)

  if side == :back {
    <path class="lead" d="M{x} {top} V{bottom}"/>
    <rect class="glass" x={x - 10} y={top + 20} width="20" height="40" rx="7"/>
    <rect class="band" x={x - 10} y={bottom - 30} width="20" height="9"/>
  } else if condition == :loose {
    <path class="lead" d="M{x} {top} l26 -34 M{x} {bottom} l26 26"/>
  } else {
    <circle class="solder" cx={x} cy={top} r="10"/>
    <circle class="solder" cx={x} cy={bottom} r="10"/>
  }
}

pub view Socket(side: Side) {
  if side == :back {
    <rect class="solder" x="-84" y="-37" width="26" height="24" rx="5"/>
    <rect class="solder" x="54" y="-63" width="26" height="24" rx="5"/>
    <path
      class="plastic"
      d="M-62 -46 H-24 Q-8 -46 -6 -60 Q-4 -73 10 -73 H59 V-4 H30 Q26 -27 0 -27 Q-16 -26 -24 -4 H-62 Z"
    />
  }

  for pad in [Pad.switch_in, Pad.switch_out] {
    <circle class="contact" cx={pad.across} cy={pad.down} r="7"/>
  }
}

view Stabilizer(site: Key) {
  reach = pcb.stabilizer_reach(site)

  <g transform="rotate({if site.is_tall() { -90 } else { 0 }})">
    <path class="lead" d="M{-reach} -40 V-70 H{reach} V-40"/>
    for x in [-reach, reach] {
      <rect class="plastic" x={x - 24} y="-64" width="48" height="114" rx="8"/>
      <path class="cross" d="M{x - 14} 0 h28 M{x} -14 v28"/>
    }
  </g>
}

view Switch(side: Side, legend: Str) {
  if side == :back {
    <circle class="housing" r="16"/>
  } else {
    <rect class="housing" x="-72" y="-74" width="144" height="148" rx="12"/>
    <rect class="lid" x="-54" y="-58" width="108" height="94" rx="12"/>
    <rect class="stem" x="-33" y="-32" width="66" height="52" rx="6"/>
    <path class="cross" d="M-17 -6 h34 M0 -23 v34"/>
    <text y="65" aria-hidden="true">{legend}</text>
  }
}

pub view Controller(board: Pcb, side: Side, is_soldered: Bool) {
  first = board.locate(:pin(:row, 0))
  span = board.locate(:pin(:row, board.pins_in_row - 1)).from_usb - first.from_usb

  <Anchored board={board} side={side} origin={first}>
    if side == :front {
      <rect class="module" x="-76" y="-22" width={span + 98} height="164" rx="10"/>
      <path class="plastic" d="M{span / 2} 18 l42 42 l-42 42 l-42 -42 Z"/>
    }

    <rect
      class="solder"
      x="-110"
      y="22"
      width={if side == :front { 84 } else { 16 }}
      height="76"
      rx="6"
    />
  </Anchored>
  for i, pin in board.pins() key i {
    spot = board.spot(pin, side)
    <circle
      class="solder"
      cx={spot.x}
      cy={spot.y}
      r={if is_soldered or side == :front { 9 } else { 4 }}
    />
  }
}

// A wire that was soldered across a gap in a track.
view Bridge(board: Pcb, from: Hole, to: Hole) {
  (start, end) = (board.spot(from, :back), board.spot(to, :back))
  (bend_x, bend_y) = ((start.x + end.x) / 2 + 36, (start.y + end.y) / 2 + 44)

  <path class="bridge" d="M{start.x} {start.y} Q{bend_x} {bend_y} {end.x} {end.y}"/>
}

pub view Keycaps(board: Pcb) {
  for key in board.layout.keys() key key.at {
    area = board.key_area(key.at, :front)
    <g
      class="keycap"
      class.named={key.legend.char_count() > 1}
      style.animation-delay="{(area.x + area.y) / 4}ms"
    >
      <rect class="skirt" x={area.x} y={area.y} width={area.width} height={area.height} rx="22"/>
      <rect
        x={area.x + 18}
        y={area.y + 10}
        width={area.width - 36}
        height={area.height - 42}
        rx="18"
      />
      <text x={area.x + area.width / 2} y={area.y + area.height / 2 + 6}>{key.legend}</text>
    </g>
  }
}
