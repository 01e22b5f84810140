// The mat that the board lies on. Both of its faces are drawn, back to back, so that it really
// turns.
import icons { Icon }
import page
import extra/zoomable { Zoom, Zoomable }
import ./pcb { Pcb }
import ./sides { Area, Side }

pub view Bench(
  board: Pcb,
  side: Side,
  on.flip,
  face: view(Side),
  note: view(),
  focus: Area? = none,
) {
  var zoom = Zoom.new()
  var zoom_before_click = Zoom.new()

  // A board that's zoomed in keeps the step's holes in view. If there are none, all of it is shown.
  task follow_focus {
    restart on side, focus

    if @zoom.scale <= 1.0 { return }
    @zoom = (if focus is some(area) { centered_on(area, board, @zoom.scale) } else { none })
      else Zoom.new()
  }

  <section class="bench dark" aria-label="The board">
    <header>
      <p class="facing">
        <strong>{side.title}</strong>
        if side == :front { " USB on the left" } else { " mirrored, USB on the right" }
      </p>
      <div class="note">note()</div>
      <button class="small" on.click={on.flip()}>
        <Icon name={icons.arrow_left_right}/>"Flip"
      </button>
    </header>
    <Zoomable label="Board" zoom={edit @zoom}>
      // Two quick clicks on a key change its mark, so the zoom that they'd also cause is undone.
      <div
        class="stage"
        role="presentation"
        on.pointerup={@zoom_before_click = @zoom}
        on.click={if event.click_count > 0 { @zoom = @zoom_before_click }}
      >
        <div class="slot"><Turntable board={board} side={side} face={face}/></div>
      </div>
    </Zoomable>
  </section>
}

view Turntable(board: Pcb, side: Side, face: view(Side)) {
  <div
    class="turntable"
    class.turned={side == :back}
    style.aspect-ratio="{board.width} / {board.height}"
  >
    for drawn in Side.all {
      <div class="face face-{drawn.name}" class.up={drawn == side}>
        <svg
          viewBox="0 0 {board.width} {board.height}"
          role="group"
          aria-label="{drawn.title} of the board"
        >
          <g id="face-{drawn.name}">face(drawn)</g>
        </svg>
      </div>
    }
  </div>
}

// A Zoom's center is a fraction of the whole stage, in which the board is only as large as fits.
fn centered_on(area: Area, board: Pcb, scale: F64) -> Zoom? {
  (stage, slot) = (try page.rect(".stage"), try page.rect(".slot"))
  pixels = min(slot.width / F64(board.width), slot.height / F64(board.height))
  x = slot.x + slot.width / 2.0 + F64(area.x + (area.width - board.width) / 2) * pixels
  y = slot.y + slot.height / 2.0 + F64(area.y + (area.height - board.height) / 2) * pixels
  Zoom.new(scale: scale, x: (x - stage.x) / stage.width, y: (y - stage.y) / stage.height)
}
