// The keyboard's two jobs: shortcuts while soldering, and marking its own keys at a checkpoint.
import widgets/shortcuts { Command }
import ./matrix { Position }
import ./session

type Shortcut = done | flip | undo

// What the keys that a kit may send do at a checkpoint. The page can't tell which keyboard they're
// from.
pub type KitKeys = do_nothing | mark_themselves | work_the_page

// Whether the drawing shows the opposite side from the one that the step is done from.
pub var is_peeking = false
pub var kit_keys = KitKeys.do_nothing
var listener = shortcuts.Listener()

// A key such as Ctrl that's down, and hasn't been part of a shortcut so far.
var lone_modifier: Position? = none

live step = session.progress.map(progress => progress.build.next())
live suspect = session.progress?.build.suspect()
live is_at_checkpoint = @step is some(:checkpoint(_))
pub live is_guarding = @is_at_checkpoint and @kit_keys != :work_the_page

task start_each_step_afresh {
  restart on @step, @suspect

  @is_peeking = false
  @kit_keys = :do_nothing
}

pub fn flip() { @is_peeking = not @is_peeking }

pub fn set_listening(is_on: Bool) {
  @kit_keys = if is_on { :mark_themselves } else { :do_nothing }
}

// At a checkpoint, a key that goes down is usually the kit being tested. Otherwise it may be a
// shortcut.
pub fn test_key_or_run_shortcut(event: KeyEvent) {
  due = @step else return
  if not event.repeat { forget_modifier() }
  guard_buttons(event)
  if due is :checkpoint(_) and not is_shortcut(event) { return start_key_test(event) }
  if event.repeat { return }

  // At a checkpoint the kit itself is typing, so a plain letter mustn't do anything.
  var commands: List<Command<Shortcut>> = [Command { id: :undo, label: "Undo", keys: "mod+z" }]
  if due is not :checkpoint(_) {
    commands.push(Command { id: :done, label: "Done", keys: "n" })
    commands.push(Command { id: :flip, label: "Flip", keys: "f" })
  }

  match @listener.press(event, commands) else return {
    :done => session.note(:did([due]))
    :flip => flip()
    :undo => session.undo()
  }
}

// Until a modifier comes up, there's no telling a test of it from the start of a shortcut.
pub fn finish_modifier_test(event: KeyEvent) {
  if @lone_modifier is some(at) and key_under_test(event) == at { note_response(at) }
  forget_modifier()
}

pub fn forget_modifier() { @lone_modifier = none }

// Keeps a click from spoiling a test of the kit. A modifier that's down is part of the click, and
// so isn't being tested. And while keys mark themselves, the focus doesn't move, since whatever had
// it could keep some of them for itself, as the zoomable board does.
pub fn guard_key_tests_from_click(event: PointerEvent) {
  forget_modifier()
  if @kit_keys == :mark_themselves { event.prevent_default() }
}

// Keys are tested one at a time, so something like Ctrl+Z is meant for the page or the browser, and
// is let through to them.
fn is_shortcut(event: KeyEvent) -> Bool {
  (event.ctrl or event.meta) and event.key.char_count() == 1
}

// A key that goes down like this isn't marked. This is wider than `is_shortcut`, which can't take
// its place or be widened to match. The kit's Alt+Left or Ctrl+Backspace mustn't mark a key, but
// mustn't reach the browser either. And Ctrl by itself has to be held back too, so that it can be
// tested.
fn is_modified(event: KeyEvent) -> Bool { event.ctrl or event.alt or event.meta }

// Tab and Escape are keys to be tested, so the way out is F2, which no layout has.
pub fn guard_buttons(event: KeyEvent) {
  if @is_at_checkpoint and event.key == "F2" and not event.repeat {
    @kit_keys = if @kit_keys == :work_the_page { :do_nothing } else { :work_the_page }
  }

  if is_held_back(event) { event.prevent_default() }
}

// Any kit may send these, whatever its legends say. The numpad's Enter is also named "Enter".
pub fn is_held_back(event: KeyEvent) -> Bool { @is_guarding and event.key is "Tab" | "Enter" | " " }

// Keeps a key of the kit from the browser, and notes that it responded. A modifier has to wait
// until it comes up.
fn start_key_test(event: KeyEvent) {
  at = key_under_test(event) else return
  event.prevent_default()

  // A repeat doesn't show whether its key went down in a shortcut, so only the press itself counts.
  if event.repeat { return }
  if event.key is "Control" | "Shift" | "Alt" | "Meta" {
    held = [event.ctrl, event.shift, event.alt, event.meta].count(is_down => is_down)
    if held <= 1 { @lone_modifier = at }
  } else if not is_modified(event) {
    note_response(at)
  }
}

fn note_response(at: Position) {
  if @kit_keys == :mark_themselves and session.progress?.new_marks.of(at) != :responds {
    session.note(:marked([at], :responds))
  }
}

// The kit's key that this press is a test of, unless it's meant for the page.
fn key_under_test(event: KeyEvent) -> Position? {
  if @kit_keys == :work_the_page { return none }
  progress = try session.progress
  progress.build.layout.keys().first_where(key => key.code == event.code)?.at
}
