// What's drawn over the board: a step's highlight, a checkpoint's keys, and the wiring to blame.
import ./bare_board { KeyRect }
import ./controls
import ./faults { Fault }
import ./highlights
import ./layouts { Key }
import ./marks { Mark, Marks }
import ./matrix { Position }
import ./pcb { Pcb }
import ./sides { Side, Spot }
import ./steps { Step }

pub view Highlight(board: Pcb, side: Side, step: Step) {
  <g class="highlight">
    if step is :repair(fault) { <Wiring board={board} side={side} fault={fault}/> }
    if step.key() is some(at) {
      <KeyRect board={board} side={side} at={at} class="spotlight"/>
    }
    <g class="rings">
      for i, ring in highlights.rings(board, step, side) key i {
        <g>
          if ring.is_square {
            // A wider halo would tint the diode's band.
            <Square class="halo" center={ring.center} reach={ring.radius}/>
            <Square class="ring" center={ring.center} reach={ring.radius}/>
          } else {
            <circle class="halo" cx={ring.center.x} cy={ring.center.y} r={ring.radius + 6}/>
            <circle class="ring" cx={ring.center.x} cy={ring.center.y} r={ring.radius}/>
          }
        </g>
      }
    </g>
  </g>
}

view Square(center: Spot, reach: Int, ...rect) {
  <rect x={center.x - reach} y={center.y - reach} width={reach * 2} height={reach * 2} .../>
}

// The track that a fault cuts off, to each key that it silences.
view Wiring(board: Pcb, side: Side, fault: Fault) {
  line = fault.line() else return

  for key in board.layout.keys_on(line).filter(key => fault.silences(key.at)) key key.at {
    <polyline
      class="cut-off"
      class.broken={fault == :gap(line.axis, key.at)}
      points={bare_board.polyline(board, board.track(line.axis, key.at), side)}
    />
  }
}

// A button for each key, with any shared wiring that's suspected drawn across them.
pub view Tiles(board: Pcb, side: Side, marks: Marks, suspects: List<Fault>, on.pick: Position) {
  for key in board.layout.keys() key key.at {
    <Tile board={board} side={side} site={key} mark={marks.of(key.at)} on.pick={on.pick(key.at)}/>
  }

  for i, fault in suspects.filter(fault => fault.culprit() is none) key i {
    <Highlight board={board} side={side} step={:repair(fault)}/>
  }
}

view Tile(board: Pcb, side: Side, site: Key, mark: Mark, on.pick) {
  area = board.key_area(site.at, side)
  (corner_x, corner_y) = (area.x + area.width - 48, area.y + 20)

  // A test of the kit's own Enter or Space says nothing about the key that has the focus.
  fn press(event: KeyEvent) {
    if not controls.is_held_back(event) and not event.repeat { on.pick() }
  }

  // A click doesn't focus the tile, or testing the kit's space bar would press it again.
  <g
    class="tile tile-{mark.name}"
    role="button"
    tabindex="0"
    aria-label="{site.legend}, {mark.label}"
    on.mousedown={event.prevent_default()}
    on.click={on.pick()}
    on.keydown.enter={press(event)}
    on.keydown.space.prevent={press(event)}
  >
    <KeyRect board={board} side={side} at={site.at} class="tile-face"/>
    <text
      class.long={site.legend.char_count() > 1}
      x={area.x + area.width / 2}
      y={area.y + area.height / 2 + 22}
    >
      {site.legend}
    </text>
    if mark == :responds { <path d="M{corner_x} {corner_y} m0 14 l10 10 l18 -22"/> }
    if mark == :dead { <path d="M{corner_x} {corner_y} l24 24 m0 -24 l-24 24"/> }
  </g>
}
