import icons { Icon }
import widgets/dialog
import ./controls
import ./session
import ./welcome { Welcome }
import ./workshop { Workshop }

view Page() {
  <div
    class="page"
    on.keydown={controls.press(event)}
    on.keyup={controls.release(event)}
    on.mousedown={controls.point(event)}
    on.wheel={controls.forget_modifier()}
    on.focusout={controls.forget_modifier()}
  >
    <header>
      <img src="/icon.svg" alt="" width="28" height="28"/>
      <strong>"Keyboard Soldering Guide"</strong>
      if session.progress is some(progress) {
        <button class="ghost" disabled={progress.done.is_empty()} on.click={session.undo()}>
          <Icon name={icons.undo_2}/>"Undo"
        </button>
        <button class="ghost" on.click={ask_to_discard()}>"New build"</button>
      }
    </header>
    if session.progress is some(progress) { <Workshop progress={progress}/> } else { <Welcome/> }
    <dialog.ConfirmDialog/>
  </div>
}

action ask_to_discard() {
  skip if running

  if await dialog.confirm(
    "Start a new build?",
    detail: "Your place in this one will be lost.",
    accept: "Discard this build",
    is_destructive: true,
  ) {
    session.discard()
  }
}
