import icons { Icon }
import widgets/dialog
import ./controls
import ./session
import ./welcome { Welcome }
import ./workshop { Workshop }

view Page() {
  var is_asking = false

  <div
    class="page"
    on.keydown={controls.test_key_or_run_shortcut(event)}
    on.keyup={controls.finish_modifier_test(event)}
    on.mousedown={controls.guard_key_tests_from_click(event)}
    on.wheel={controls.forget_modifier()}
    on.focusout={controls.forget_modifier()}
  >
    <header>
      <img src="/icon.svg" alt="" width="28" height="28"/>
      <strong>"Keyboard Soldering Guide"</strong>
      if session.progress is not none {
        <button class="ghost" disabled={not session.can_undo} on.click={session.undo()}>
          <Icon name={icons.undo_2}/>"Undo"
        </button>
        <button class="ghost" on.click={@is_asking = true}>"New build"</button>
      }
    </header>
    if session.progress is some(progress) { <Workshop progress={progress}/> } else { <Welcome/> }
    if @is_asking { <DiscardDialog on.close={@is_asking = false}/> }
  </div>
}

// A key press never leaves a dialog, so this one has to keep the kit off its own buttons.
view DiscardDialog(on.close) {
  fn discard() {
    session.discard()
    on.close()
  }

  <dialog.AlertDialog
    class="confirm"
    aria-labelledby="discard-title"
    aria-describedby="discard-detail"
    on.close={on.close()}
    on.keydown={controls.guard_buttons(event)}
  >
    <h2 id="discard-title">"Start a new build?"</h2>
    <p id="discard-detail">
      "Your place in this one will be lost."
      if controls.is_guarding { " To answer by keyboard, press F2." }
    </p>
    <div class="confirm-buttons">
      <button type="button" autofocus on.click={on.close()}>"Cancel"</button>
      <button type="button" class="danger" on.click={discard()}>"Discard this build"</button>
    </div>
  </dialog.AlertDialog>
}
