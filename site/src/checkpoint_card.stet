// The card for a checkpoint, which stays until every key is marked.
import ./assembly { Anchored, Socket }
import ./bare_board { Footprint }
import ./controls { KitKeys }
import ./faults { Fault }
import ./findings { Findings }
import ./marks { Mark, Marks }
import ./parts { Part, Touch }
import ./pcb { Pad, Pcb }
import ./session
import ./stray_input { is_first_click }
import ./wording

pub view CheckpointCard(
  board: Pcb,
  part: Part,
  advice: Str,
  touches: List<Touch>,
  marks: Marks,
  is_asking_again: Bool,
  follows_a_repair: Bool,
  suspects: List<Fault>,
) {
  live untried = marks.keys(:untried)
  live dead_count = marks.keys(:dead).size

  // Dead keys can bring up more to try, which the second half of a double click mustn't mark too.
  fn mark_the_rest(mark: Mark, click: PointerEvent) {
    if is_first_click(click) { session.note(:marked(@untried, mark)) }
  }

  // The switch gives up the focus, so that the kit's space bar can't turn it off.
  fn listen(is_on: Bool) {
    controls.set_listening(is_on)
    if is_on { Window.focus("checkpoint") }
  }

  <section
    id="checkpoint"
    class="panel"
    aria-label="Checkpoint"
    aria-describedby="test-name keys-hint"
    tabindex="-1"
    autofocus
  >
    <div class="words">
      <div>
        <p class="eyebrow" role="status">
          "Checkpoint · {marks.keys(:responds).size} working · {@dead_count} dead · {@untried.size} to try"
        </p>
        <div class="title">
          <h1>{wording.title(board.layout, :checkpoint(part))}</h1>
          <p id="test-name" class="badge primary">{wording.chapter_title(:checkpoint(part))}</p>
        </div>
        <p class="advice">{advice}</p>
        <div class="row listen">
          <label>
            <input
              type="checkbox"
              role="switch"
              checked={controls.kit_keys == :mark_themselves}
              on.change={listen(checked)}
            />
            "Mark keys as they type"
          </label>
          <small id="keys-hint" class="muted" role="status">{hint(controls.kit_keys)}</small>
        </div>
      </div>
      <div class="row">
        <button
          class="primary"
          disabled={not marks.is_complete()}
          on.click={session.note(:ended_checkpoint)}
        >
          if @dead_count == 0 { "Continue" } else { "Start repairs" }
        </button>
        <button disabled={marks.is_complete()} on.click={mark_the_rest(:responds, event)}>
          "The rest respond"
        </button>
        <button disabled={marks.is_complete()} on.click={mark_the_rest(:dead, event)}>
          "The rest are dead"
        </button>
      </div>
    </div>
    if not suspects.is_empty() {
      <Findings layout={board.layout} suspects={suspects}/>
    } else if is_asking_again {
      <p class="again" role="status">
        if follows_a_repair { "A repair can break" } else { "Handling the board can break" }
        " the wiring that keys share, so try each dead key's row and column again."
      </p>
    } else if touches.last_where(touch => touch != :switch) is some(touch) {
      // If some keys have a socket, that's where the tweezers could go wrong.
      <Tweezers board={board} touch={touch}/>
    }
  </section>
}

table hint(kit_keys: KitKeys) -> Str {
  :do_nothing      => "To work this page by keyboard, press F2."
  :mark_themselves => "Any keyboard counts. F2 stops."
  :work_the_page   => "The kit can press buttons now. Press F2 before you test it."
}

// Shows which two holes to bridge.
view Tweezers(board: Pcb, touch: Touch) {
  site = board.layout.keys().first() else return
  middle = board.center(site.at).seen_from(:front, board.width)

  <figure class="close-up" aria-hidden="true">
    <svg viewBox="{middle.x - 120} {middle.y - 142} 240 240" style.background-color="#12523b">
      <Footprint board={board} side={:front} site={site}/>
      if touch != :holes {
        <Anchored board={board} side={:front} origin={board.center(site.at)}>
          <Socket side={:front}/>
        </Anchored>
      }
      for pad in [Pad.switch_in, Pad.switch_out] {
        tip = board.spot(:pad(site.at, pad), :front)
        off_center = if touch == :rings { pad.radius + 3 } else { 0 }
        <path
          fill="#dfe5ea"
          d="M{tip.x} {tip.y - off_center} L{middle.x - 78} {middle.y - 170} h30 Z"
        />
      }
    </svg>
    <figcaption>
      match touch {
        :rings => "Touch the copper rings"
        :contacts => "Touch just the contacts"
        else => "Touch both at once"
      }
    </figcaption>
  </figure>
}
