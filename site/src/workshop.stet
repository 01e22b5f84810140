// The screen for a build that's under way.
import icons { Icon }
import ./assembly { Assembly, Keycaps }
import ./bare_board { BareBoard }
import ./bench { Bench }
import ./checkpoint_card { CheckpointCard }
import ./controls
import ./highlights
import ./journal { Progress }
import ./matrix { Position }
import ./overlays { Highlight, Tiles }
import ./pcb { Pcb }
import ./plan { Plan }
import ./session
import ./step_card { FinishCard, StepCard }
import ./wording

pub view Workshop(progress: Progress) {
  live layout = progress.build.layout
  live board = Pcb(@layout)
  live step = progress.build.next()
  live to_come = progress.build.forecast()
  live marks = progress.marks()
  live suspects = progress.suspects()
  live work_side = highlights.side_for(@step)
  live side = if controls.is_peeking { @work_side.other() } else { @work_side }
  live must_turn = progress.just_left is some(last) and highlights.side_for(last) != @work_side
  live touches = progress.build.touches()
  live advice = wording.advice(@step, @touches)
  live controller_check = wording.controller_check(@layout, @step)

  fn click_key(at: Position) { session.note(:marked([at], @marks.of(at).after_click())) }

  <main
    class.repairing={@step.is_repair()}
    class.checking-controller={@controller_check is not none}
  >
    <div class="work">
      <Bench
        board={@board}
        side={@side}
        focus={highlights.close_up(@board, @step, @side)}
        on.flip={controls.flip()}
      >
        view face(drawn) {
          <BareBoard board={@board} side={drawn}/>
          <Assembly
            board={@board}
            side={drawn}
            state={progress.build}
            done={progress.done}
            due={@step}
          />
          if @step == :finished and drawn == :front { <Keycaps board={@board}/> }
          <Highlight board={@board} side={drawn} step={@step}/>
          if @step is :checkpoint(_) {
            <Tiles
              board={@board}
              side={drawn}
              marks={@marks}
              suspects={@suspects}
              on.pick={click_key(value)}
            />
          }
        }
        view note() {
          <span role="status">
            if controls.is_peeking {
              if @step is not (:checkpoint(_) | :finished) {
                <span class="turn">"This step is done from the {@work_side.name}"</span>
              }
            } else if @must_turn {
              <span class="turn">
                <Icon name={icons.refresh_cw}/>"Turn the board over, like a page"
              </span>
            }
          </span>
        }
      </Bench>
      match @step {
        // One checkpoint can lead straight to another, whose card needs the focus again.
        :checkpoint(part) => <CheckpointCard
          key={part}
          board={@board}
          part={part}
          advice={@advice}
          touches={@touches}
          marks={@marks}
          is_asking_again={progress.is_asking_again()}
          follows_a_repair={progress.follows_a_repair()}
          suspects={@suspects}
        />
        :finished => <FinishCard layout={@layout} advice={@advice} done={progress.done}/>
        else => <StepCard
          board={@board}
          step={@step}
          advice={@advice}
          suspect={progress.build.suspect()}
          controller_check={@controller_check}
          others={progress.build.other_causes()}
          to_come={@to_come}
        />
      }
    </div>
    <Plan layout={@layout} done={progress.done} to_come={@to_come}/>
  </main>
}
