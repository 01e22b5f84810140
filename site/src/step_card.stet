// What to do now, and the button that says it's done.
import icons { Icon }
import ./highlights
import ./pcb { Pcb }
import ./session
import ./steps { Step }
import ./wording

pub view StepCard(board: Pcb, step: Step) {
  <section class="panel" class.repair={step.is_repair()} aria-label="This step">
    <div class="words">
      <div aria-live="polite">
        <p class="eyebrow">
          if step.is_repair() { "Repair · " }
          "On the {highlights.side_for(step).name}"
          if step.key() is some(at) {
            " · {wording.line_name(at.line(:row))}, {wording.line_name(at.line(:column))}"
          }
        </p>
        <h1>{wording.title(board.layout, step)}</h1>
        <p class="advice">{wording.advice(step)}</p>
      </div>
      <div class="row">
        <button class="primary" autofocus on.click={session.note(:did([step]))}>
          <Icon name={icons.check}/>"Done"
        </button>
      </div>
    </div>
  </section>
}
