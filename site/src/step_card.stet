// What to do now, and the button that says it's done.
import icons { Icon }
import ./cause_list { CauseList }
import ./causes { Cause }
import ./faults { Fault }
import ./highlights
import ./layouts { Layout }
import ./outline
import ./pcb { Pcb }
import ./session
import ./steps { Step }
import ./stray_input { ignore_repeat, is_first_click, is_second_click }
import ./wording

pub view StepCard(
  board: Pcb,
  step: Step,
  advice: Str,
  suspect: Fault?,
  controller_check: Text?,
  others: List<Cause>,
  to_come: List<Step>,
) {
  var is_listing = false
  live row = outline.rest_of_row(to_come)
  live layer = outline.rest_of_layer(to_come)

  // Another tab may move on while the list is open.
  task close_list {
    restart on step, suspect

    @is_listing = false
  }

  fn tick_off(finished: [Step], click: PointerEvent) {
    if not is_second_click(click) { session.note(:did(finished)) }
  }

  fn clear(fault: Fault, click: PointerEvent) {
    if is_first_click(click) { session.note(:cleared(fault)) }
  }

  fn choose(cause: Cause, passed_over: Fault) {
    session.note(:chose(cause, passed_over))
    @is_listing = false
  }

  <section class="panel" class.repair={step.is_repair()} aria-label="This step">
    <div class="words">
      <div aria-live="polite">
        <p class="eyebrow">
          if step.is_repair() { "Repair · " }
          "On the {highlights.side_for(step).name}"
          if step.key() is some(at) {
            " · {wording.line_name(at.line(:row))}, {wording.line_name(at.line(:column))}"
          }
        </p>
        <h1>{wording.title(board.layout, step)}</h1>
        if suspect is some(fault) {
          <dl>
            <dt>"Suspect"</dt>
            <dd class="suspect">{wording.fault_name(board.layout, fault)}</dd>
            <dt>"Check first"</dt>
            <dd class="check">{wording.check(fault)}</dd>
            <dt>"If it's bad"</dt>
            <dd class="advice">{advice}</dd>
            if controller_check is some(check) {
              <dt>"Also check"</dt>
              <dd>{check}</dd>
            }
          </dl>
        } else {
          <p class="advice">{advice}</p>
        }
      </div>
      <div class="row" on.keydown.enter={ignore_repeat(event)}>
        // The key gives this button the focus when a repair's own buttons go.
        <button key={step.is_repair()} class="primary" autofocus on.click={tick_off([step], event)}>
          <Icon name={icons.check}/>"Done"
        </button>
        if suspect is some(fault) {
          <button on.click={clear(fault, event)}>"It's fine"</button>
          <button aria-haspopup="dialog" on.click={if is_first_click(event) { @is_listing = true }}>
            "It's something else"
          </button>
        }
        if @row.size > 1 {
          <button on.click={tick_off(@row, event)}>"Finished this row"</button>
        }
        if @layer.size > 1 and @layer.last() is some(:fit(part, _)) {
          <button class="ghost end" on.click={tick_off(@layer, event)}>
            "Finished all the {wording.plural(part)}"
          </button>
        }
      </div>
    </div>
    <CloseUps board={board} step={step}/>
  </section>
  if @is_listing and suspect is some(fault) {
    <CauseList
      layout={board.layout}
      others={others}
      on.choose={choose(value, fault)}
      on.close={@is_listing = false}
    />
  }
}

pub view FinishCard(layout: Layout, advice: Str, done: List<Step>) {
  totals = [
    layout.keys().size.with_noun("key", "keys"),
    done.count(step => step is :checkpoint(_)).with_noun("checkpoint", "checkpoints"),
    done.count(step => step is :repair(_)).with_noun("repair", "repairs"),
  ]

  <section class="panel finish" aria-label="Finished" tabindex="-1" autofocus>
    <div>
      <p class="eyebrow">"Finished · {totals.join(" · ")}"</p>
      <h1>{wording.title(layout, :finished)}</h1>
      <p class="advice">{advice}</p>
    </div>
    <textarea aria-label="First words" placeholder="Its first words…"></textarea>
  </section>
}

// These magnify the bench's own drawings, so they can't disagree with it.
view CloseUps(board: Pcb, step: Step) {
  work_side = highlights.side_for(step)

  <div class="close-ups" aria-hidden="true">
    for side in [work_side, work_side.other()] {
      area = highlights.close_up(board, step, side) else continue
      <figure class="close-up">
        <svg viewBox="{area.x} {area.y} {area.width} {area.height}">
          <use href="#face-{side.name}"/>
        </svg>
        <figcaption>
          if side == work_side { "This side" } else { "Same holes, {side.name}" }
        </figcaption>
      </figure>
    }
  </div>
}
