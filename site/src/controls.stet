// The keyboard's two jobs: shortcuts while soldering, and marking its own keys at a checkpoint.
import widgets/shortcuts { Command }
import ./matrix { Position }
import ./session

type Shortcut = done | flip | undo

// What the keys that a kit may send do at a checkpoint. The page can't tell which keyboard they're
// from.
pub type KitKeys = do_nothing | mark_themselves | work_the_page

// Whether the drawing shows the opposite side from the one that the step is done from.
pub var is_peeking = false
pub var kit_keys = KitKeys.do_nothing
var listener = shortcuts.Listener()

// A key such as Ctrl that's down, and hasn't been part of a shortcut so far.
var lone_modifier: Position? = none

live step = session.progress.map(progress => progress.build.next())
live suspect = session.progress?.build.suspect()
live is_at_checkpoint = @step is some(:checkpoint(_))
pub live is_guarding = @is_at_checkpoint and @kit_keys != :work_the_page

task start_each_step_afresh {
  restart on @step, @suspect

  @is_peeking = false
  @kit_keys = :do_nothing
}

pub fn flip() { @is_peeking = not @is_peeking }

pub fn set_listening(is_on: Bool) {
  @kit_keys = if is_on { :mark_themselves } else { :do_nothing }
}

pub fn press(event: KeyEvent) {
  due = @step else return
  if not event.repeat { forget_modifier() }
  guard_buttons(event)
  if due is :checkpoint(_) and not is_chord(event) { return hear(event) }
  if event.repeat { return }

  // At a checkpoint the kit itself is typing, so a plain letter mustn't do anything.
  var commands: List<Command<Shortcut>> = [Command { id: :undo, label: "Undo", keys: "mod+z" }]
  if due is not :checkpoint(_) {
    commands.push(Command { id: :done, label: "Done", keys: "n" })
    commands.push(Command { id: :flip, label: "Flip", keys: "f" })
  }

  match @listener.press(event, commands) else return {
    :done => session.note(:did([due]))
    :flip => flip()
    :undo => session.undo()
  }
}

// Until a modifier comes up, there's no telling a test of it from the start of a shortcut.
pub fn release(event: KeyEvent) {
  if @lone_modifier is some(at) and key_under_test(event) == at { note_response(at) }
  forget_modifier()
}

pub fn forget_modifier() { @lone_modifier = none }

// While keys mark themselves, a click doesn't move the focus. Whatever had it could keep some of
// them for itself, as the zoomable board does.
pub fn point(event: PointerEvent) {
  forget_modifier()
  if @kit_keys == :mark_themselves { event.prevent_default() }
}

// Keys are tested one at a time, so something like Ctrl+Z is meant for the page or the browser.
fn is_chord(event: KeyEvent) -> Bool { (event.ctrl or event.meta) and event.key.char_count() == 1 }

// Tab and Escape are keys to be tested, so the way out is F2, which no layout has.
pub fn guard_buttons(event: KeyEvent) {
  if @is_at_checkpoint and event.key == "F2" and not event.repeat {
    @kit_keys = if @kit_keys == :work_the_page { :do_nothing } else { :work_the_page }
  }

  if is_held_back(event) { event.prevent_default() }
}

// Any kit may send these, whatever its legends say. The numpad's Enter is also named "Enter".
pub fn is_held_back(event: KeyEvent) -> Bool { @is_guarding and event.key is "Tab" | "Enter" | " " }

fn hear(event: KeyEvent) {
  at = key_under_test(event) else return
  event.prevent_default()

  // A repeat doesn't show whether its key went down in a shortcut, so only the press itself counts.
  if event.repeat { return }
  if event.key is "Control" | "Shift" | "Alt" | "Meta" {
    held = [event.ctrl, event.shift, event.alt, event.meta].count(is_down => is_down)
    if held <= 1 { @lone_modifier = at }
  } else if not (event.ctrl or event.alt or event.meta) {
    note_response(at)
  }
}

fn note_response(at: Position) {
  if @kit_keys == :mark_themselves and session.progress?.new_marks.of(at) != :responds {
    session.note(:marked([at], :responds))
  }
}

// The kit's key that this press is a test of, unless it's meant for the page.
fn key_under_test(event: KeyEvent) -> Position? {
  if @kit_keys == :work_the_page { return none }
  progress = try session.progress
  progress.build.layout.keys().first_where(key => key.code == event.code)?.at
}
