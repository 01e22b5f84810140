// The keyboard's two jobs: shortcuts while soldering, and marking its own keys at a checkpoint.
import widgets/shortcuts { Command }
import ./matrix { Position }
import ./session

type Shortcut = done | flip | undo

// Whether the drawing shows the opposite side from the one that the step is done from.
pub var is_peeking = false
pub var is_listening = false
var listener = shortcuts.Listener()

live step = session.progress.map(progress => progress.build.next())

task start_each_step_afresh {
  restart on @step

  @is_peeking = false
  @is_listening = false
}

pub fn flip() { @is_peeking = not @is_peeking }

pub fn set_listening(is_on: Bool) { @is_listening = is_on }

pub fn press(event: KeyEvent) {
  due = @step else return
  if @is_listening and not is_chord(event) { return hear(event) }
  if event.repeat { return }

  // At a checkpoint the kit itself is typing, so a plain letter mustn't do anything.
  var commands: List<Command<Shortcut>> = [Command { id: :undo, label: "Undo", keys: "mod+z" }]
  if due is not :checkpoint(_) {
    commands.push(Command { id: :done, label: "Done", keys: "n" })
    commands.push(Command { id: :flip, label: "Flip", keys: "f" })
  }

  match @listener.press(event, commands) else return {
    :done => session.note(:did([due]))
    :flip => flip()
    :undo => session.undo()
  }
}

// Keys are tested one at a time, so something like Ctrl+Z is meant for the page or the browser.
fn is_chord(event: KeyEvent) -> Bool { (event.ctrl or event.meta) and event.key.char_count() == 1 }

// Tab and Escape are keys to be tested, so the way out is F2, which no layout has.
fn hear(event: KeyEvent) {
  if event.key == "F2" { return set_listening(false) }
  at = key_under_test(event) else return
  event.prevent_default()
  if session.progress?.marks.of(at) != :responds { session.note(:marked([at], :responds)) }
}

// The kit's key that this press is a test of, if the page is listening.
pub fn key_under_test(event: KeyEvent) -> Position? {
  if not @is_listening { return none }
  progress = try session.progress
  progress.build.layout.keys().first_where(key => key.code == event.code)?.at
}
