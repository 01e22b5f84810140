// The first screen, where the builder chooses a layout and says what came soldered.
import ./fault_finder { FaultFinder }
import ./layouts { Layout }
import ./presoldered
import ./session

pub view Welcome() {
  var layout = Layout.sixty
  var has_controller = false
  var has_diodes = false
  var has_sockets = false
  live ticked = presoldered.from_ticks(@has_controller, @has_diodes, @has_sockets)

  fn start() {
    if @ticked is some(ticked) { session.start(@layout, ticked) }
  }

  <main>
    <section class="choose">
      <h1>"Solder it once."</h1>
      <p class="muted">
        "Follow the glowing holes, one part at a time. You'll test each layer before the next one covers it, and dead keys get traced to the joint that's to blame."
      </p>
      <fieldset class="layouts">
        <legend>"Choose your layout"</legend>
        for choice in Layout.all {
          <label>
            <input
              class="sr-only"
              type="radio"
              name="layout"
              aria-label={choice.title}
              checked={choice == @layout}
              on.change={@layout = choice}
            />
            <Thumbnail layout={choice}/>
            <span>
              <strong>{choice.title}</strong>
              <small>"{choice.keys().size} keys · {choice.summary}"</small>
            </span>
          </label>
        }
      </fieldset>
      <fieldset>
        <legend>"Came already soldered"</legend>
        <div class="ticks">
          <label><input type="checkbox" checked={edit @has_controller}/>"Controller"</label>
          <label><input type="checkbox" checked={edit @has_diodes}/>"Diodes"</label>
          <label><input type="checkbox" checked={edit @has_sockets}/>"Sockets"</label>
        </div>
        <div class="notes" role="status">
          if @has_controller {
            <p>"Flash the controller's firmware before you start, then unplug it."</p>
          }
          if @ticked is none {
            <p class="danger">
              "A socket covers one leg of its diode, so the diodes can't go in after the sockets. Tick Diodes if they came soldered too. If not, untick Sockets, and take off any that are in a diode's way."
            </p>
          }
        </div>
      </fieldset>
      <button class="primary" disabled={@ticked is none} on.click={start()}>
        "Start building"
      </button>
      <small class="muted">
        "These are typical kits, with through-hole diodes and hot-swap sockets. Check the pins and the diodes' direction against your own kit's notes."
      </small>
    </section>
    <FaultFinder key={@layout} layout={@layout}/>
  </main>
}

view Thumbnail(layout: Layout) {
  <svg viewBox="0 0 {layout.width() * 4} {layout.lines(:row).size * 16}" aria-hidden="true">
    for key in layout.keys() key key.at {
      <rect
        x={key.left * 4 + 1}
        y={Int(key.at.row) * 16 + 1}
        width={key.width * 4 - 2}
        height={key.height * 4 - 2}
        rx="3"
      />
    }
  </svg>
}
