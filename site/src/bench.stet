// The mat that the board lies on. Both of its faces are drawn, back to back, so that it really
// turns.
import icons { Icon }
import extra/zoomable { Zoom, Zoomable }
import ./pcb { Pcb }
import ./sides { Side }

pub view Bench(board: Pcb, side: Side, on.flip, face: view(Side), note: view()) {
  var zoom = Zoom.new()
  var zoom_before_click = Zoom.new()

  <section class="bench dark" aria-label="The board">
    <header>
      <p class="facing">
        <strong>{side.title}</strong>
        if side == :front { " USB on the left" } else { " mirrored, USB on the right" }
      </p>
      <div class="note">note()</div>
      <button class="small" on.click={on.flip()}>
        <Icon name={icons.arrow_left_right}/>"Flip"
      </button>
    </header>
    <Zoomable label="Board" zoom={edit @zoom}>
      // Two quick clicks on a key change its mark, so the zoom that they'd also cause is undone.
      <div
        class="stage"
        on.pointerup={@zoom_before_click = @zoom}
        on.click={if event.click_count > 0 { @zoom = @zoom_before_click }}
      >
        <div
          class="turntable"
          class.turned={side == :back}
          style.aspect-ratio="{board.width} / {board.height}"
        >
          for drawn in Side.all {
            <div class="face face-{drawn.name}" class.up={drawn == side}>
              <svg
                viewBox="0 0 {board.width} {board.height}"
                role="group"
                aria-label="{drawn.title} of the board"
              >
                <g id="face-{drawn.name}">face(drawn)</g>
              </svg>
            </div>
          }
        </div>
      </div>
    </Zoomable>
  </section>
}
