// A checkpoint to play with before starting, which opens on an example.
import ./assembly { Controller }
import ./bare_board { BareBoard }
import ./bench { Bench }
import ./build { Build }
import ./findings { Findings }
import ./layouts { Layout }
import ./marks { Mark, Marks }
import ./matrix { Position }
import ./overlays { Tiles }
import ./pcb { Pcb }
import ./sides { Side }

// The third column is dead, and so is the end of the third row on a board that's wide enough.
fn example_mark(at: Position) -> Mark {
  if at.column == 2 or (at.row == 2 and at.column >= 8) { :dead } else { :responds }
}

pub view FaultFinder(layout: Layout) {
  var side = Side.front
  var marked = Marks { by_key: Map.of(layout.positions(), at => (at, example_mark(at))) }
  live board = Pcb(layout)
  live suspects = Build(layout).suspects(@marked.keys(:responds))

  <div class="work">
    <Bench board={@board} side={@side} on.flip={@side = @side.other()}>
      view face(drawn) {
        <BareBoard board={@board} side={drawn}/>
        <Controller board={@board} side={drawn} is_soldered={true}/>
        <Tiles
          board={@board}
          side={drawn}
          marks={@marked}
          suspects={@suspects}
          on.pick={@marked.set([value], @marked.of(value).after_click())}
        />
      }
      view note() { "Click any key to kill it, or to bring it back" }
    </Bench>
    <section class="panel" aria-label="Fault finder">
      <div class="words">
        <div>
          <p class="eyebrow">"Try it first"</p>
          <h2>"Dead keys often share one fault"</h2>
          <p class="advice">
            "Keys are wired in rows and columns, so a single bad joint can silence a whole line of them. The guide follows the wiring back to the fewest faults that fit."
          </p>
        </div>
        <div class="row">
          <button
            disabled={@suspects.is_empty()}
            on.click={@marked.set(layout.positions(), :responds)}
          >
            "Bring them all back"
          </button>
        </div>
      </div>
      if not @suspects.is_empty() { <Findings layout={layout} suspects={@suspects}/> }
    </section>
  </div>
}
