// The mat that the board lies on. Both of its faces are drawn, back to back, so that it really
// turns.
import icons { Icon }
import extra/zoomable { Zoomable }
import ./pcb { Pcb }
import ./sides { Side }

pub view Bench(board: Pcb, side: Side, on.flip, face: view(Side), note: view()) {
  <section class="bench dark" aria-label="The board">
    <header>
      <p class="facing">
        <strong>{side.title}</strong>
        if side == :front { " USB on the left" } else { " mirrored, USB on the right" }
      </p>
      <div class="note">note()</div>
      <button class="small" on.click={on.flip()}>
        <Icon name={icons.arrow_left_right}/>"Flip"
      </button>
    </header>
    <Zoomable label="Board">
      <div class="stage">
        <div
          class="turntable"
          class.turned={side == :back}
          style.aspect-ratio="{board.width} / {board.height}"
        >
          for drawn in Side.all {
            <div class="face face-{drawn.name}" class.up={drawn == side}>
              <svg
                viewBox="0 0 {board.width} {board.height}"
                role="group"
                aria-label="{drawn.title} of the board"
              >
                <g id="face-{drawn.name}">face(drawn)</g>
              </svg>
            </div>
          }
        </div>
      </div>
    </Zoomable>
  </section>
}
