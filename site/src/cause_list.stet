// The list of other causes, for a builder who can see what's really wrong.
import widgets/dialog
import ./causes { Cause }
import ./layouts { Layout }
import ./stray_input { ignore_repeat, is_first_click }
import ./wording

pub view CauseList(layout: Layout, others: List<Cause>, on.choose: Cause, on.close) {
  // A double click that opens the list mustn't also choose from it.
  fn choose(cause: Cause, click: PointerEvent) {
    if is_first_click(click) { on.choose(cause) }
  }

  <dialog.Dialog
    aria-labelledby="causes-title"
    on.close={on.close()}
    on.keydown.enter={ignore_repeat(event)}
  >
    <h2 id="causes-title">"What's really wrong?"</h2>
    <p class="muted">"Its repairs will come next, in place of this one."</p>
    <ul class="causes">
      for i, cause in others key i {
        <li>
          <button type="button" on.click={choose(cause, event)}>
            <span>{wording.cause_name(layout, cause)}</span>
            if cause.faults is [fault] {
              " " <small>{wording.keys_silenced(layout, fault)}</small>
            }
          </button>
        </li>
      }
    </ul>
    <button type="button" class="ghost" on.click={on.close()}>"Close"</button>
  </dialog.Dialog>
}
