// The first screen, where the builder chooses a layout.
import ./fault_finder { FaultFinder }
import ./layouts { Layout }
import ./session

pub view Welcome() {
  var layout = Layout.sixty

  <main>
    <section class="choose">
      <h1>"Solder it once."</h1>
      <p class="muted">
        "Follow the glowing holes, one part at a time. You'll test each layer before the next one covers it, and dead keys get traced to the joint that's to blame."
      </p>
      <fieldset>
        <legend>"Choose your layout"</legend>
        for choice in Layout.all {
          <label>
            <input
              class="sr-only"
              type="radio"
              name="layout"
              aria-label={choice.title}
              checked={choice == @layout}
              on.change={@layout = choice}
            />
            <Thumbnail layout={choice}/>
            <span>
              <strong>{choice.title}</strong>
              <small>"{choice.keys().size} keys · {choice.summary}"</small>
            </span>
          </label>
        }
      </fieldset>
      <button class="primary" on.click={session.start(@layout)}>"Start building"</button>
      <small class="muted">
        "These are typical kits, with through-hole diodes and hot-swap sockets. Check the pins and the diodes' direction against your own kit's notes."
      </small>
    </section>
    <FaultFinder key={@layout} layout={@layout}/>
  </main>
}

view Thumbnail(layout: Layout) {
  <svg viewBox="0 0 {layout.width() * 4} {layout.lines(:row).size * 16}" aria-hidden="true">
    for key in layout.keys() key key.at {
      <rect
        x={key.left * 4 + 1}
        y={Int(key.at.row) * 16 + 1}
        width={key.width * 4 - 2}
        height={key.height * 4 - 2}
        rx="3"
      />
    }
  </svg>
}
