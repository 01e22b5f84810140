// The screen for a build that's under way.
import icons { Icon }
import ./assembly { Assembly, Keycaps }
import ./bare_board { BareBoard, KeyRect }
import ./bench { Bench }
import ./highlights
import ./journal { Progress }
import ./pcb { Pcb }
import ./sides { Side }
import ./step_card { StepCard }
import ./steps { Step }

pub view Workshop(progress: Progress) {
  var is_peeking = false
  live layout = progress.build.layout
  live board = Pcb(@layout)
  live step = progress.build.next()
  live work_side = highlights.side_for(@step)
  live side = if @is_peeking { @work_side.other() } else { @work_side }
  live must_turn = progress.done.last() is some(last) and highlights.side_for(last) != @work_side

  // Each step starts out showing the side that it's done from.
  task stop_peeking {
    restart on @step

    @is_peeking = false
  }

  <main>
    <div class="work">
      <Bench board={@board} side={@side} on.flip={@is_peeking = not @is_peeking}>
        view face(drawn) {
          <BareBoard board={@board} side={drawn}/>
          <Assembly
            board={@board}
            side={drawn}
            state={progress.build}
            done={progress.done}
            due={@step}
          />
          if @step == :finished and drawn == :front { <Keycaps board={@board}/> }
          <Highlight board={@board} side={drawn} step={@step}/>
        }
        view note() {
          <span role="status">
            if @is_peeking {
              if @step is not (:checkpoint(_) | :finished) {
                <span class="turn">"This step is done from the {@work_side.name}"</span>
              }
            } else if @must_turn {
              <span class="turn">
                <Icon name={icons.refresh_cw}/>"Turn the board over, like a page"
              </span>
            }
          </span>
        }
      </Bench>
      <StepCard board={@board} step={@step}/>
    </div>
  </main>
}

view Highlight(board: Pcb, side: Side, step: Step) {
  if step.key() is some(at) {
    <KeyRect board={board} side={side} at={at} class="spotlight"/>
  }
  <g class="rings">
    for i, ring in highlights.rings(board, step, side) key i {
      <g>
        <circle class="halo" cx={ring.center.x} cy={ring.center.y} r={ring.radius + 6}/>
        <circle class="ring" cx={ring.center.x} cy={ring.center.y} r={ring.radius}/>
      </g>
    }
  </g>
}
