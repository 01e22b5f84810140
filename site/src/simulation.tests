// Boards with hidden faults, and a builder who follows the page's steps to mend them.
import random
import ./build { Build }
import ./faults { Fault }
import ./helpers { at, row_pin }
import ./journal { Entry, Journal, Progress }
import ./layouts { Layout }
import ./matrix { Position }
import ./parts { Part }
import ./presoldered { Presoldered }
import ./steps { Step }

// A fault that appears just before one of the first checkpoints, and whose first repair may not
// take.
pub data Mishap { kind: Fault, key: u8, round: u8, is_stubborn: Bool }

pub fn mishap_at(kind: Fault, key: u8, round: u8 = 0) -> Mishap {
  Mishap { kind, key, round, is_stubborn: false }
}

fn Mishap.fault(self, layout: Layout) -> Fault {
  key = layout.positions()[Int(@key) % layout.keys().size]
  match @kind {
    :controller => :controller
    :pin(line) => :pin(key.line(line.axis))
    :gap(axis, _) => :gap(axis, key)
    :joint(part, _) => :joint(part, key)
    :dud(part, _) => :dud(part, key)
  }
}

// The faults that appear before this round. A stubborn one is listed twice.
pub fn appearing(mishaps: [Mishap], layout: Layout, round: Int) -> List<Fault> {
  mishaps
    .filter(it => Int(it.round) % 8 == round)
    .flat_map(it => List.filled(if it.is_stubborn { 2 } else { 1 }, it.fault(layout)))
}

// A part can only silence its key while it's on the board and isn't bypassed, and a stabilizer
// never does. Even then, its fault only shows while the key has the part that `covers` gives it.
pub fn shows(build: Build, fault: Fault, covers: [Part]) -> Bool {
  (part, key) = fault.culprit() else return true
  part != :stabilizer
    and build.stacks[key].condition(part) is not (:missing | :bypassed)
    and build.stacks[key].has(covers[Int(key.row + key.column) % covers.size])
}

pub type Habit = never_looks | looks_at_times | always_looks

fn Habit.looks(self, edit rng: random.Rng) -> Bool {
  self == :always_looks or (self == :looks_at_times and rng.below(2) == 0)
}

// Whether a builder clears a suspect that's really fine, and chooses a cause that's really wrong.
pub data Habits { clearing: Habit = :never_looks, choosing: Habit = :never_looks, seed: u32 = 0 }

pub data Simulation { progress: Progress, entries: List<Entry> = [], hidden: List<Fault> = [] }

pub fn Simulation.note(edit self, entry: Entry) {
  journal.expect_applied(edit @progress, entry)
  @entries.push(entry)
}

// Goes on until the board is finished, or this many checkpoints have ended. `try_keys` is told
// which keys are really dead, and has to mark the keys and end the checkpoint.
pub fn follow_steps(
  layout: Layout,
  mishaps: [Mishap],
  checkpoints: Int,
  try_keys: fn(edit Simulation, [Position]),
  habits: Habits = Habits {},
  presoldered: Presoldered = Presoldered {},
  covers: [Part] = [Part.diode],
) -> Simulation {
  var run = Simulation { progress: Journal { layout, presoldered }.replay() }, round = 0
  var rng = random.new(habits.seed)
  while run.progress.build.next() != :finished and round < checkpoints {
    if run.progress.build.suspect() is some(suspect) and not run.hidden.has(suspect) {
      // A cause at several keys may be right for only some of them.
      others = run.progress.build.other_causes()
      real = others.filter(cause => cause.faults.any(fault => run.hidden.has(fault)))
      if not real.is_empty() and habits.choosing.looks(edit rng) {
        run.note(:chose(real[rng.below(real.size)], suspect))
      } else if habits.clearing.looks(edit rng) {
        run.note(:cleared(suspect))
        continue
      }
    }

    step = run.progress.build.next()
    if step is :repair(fault) and run.hidden.find(fault) is some(i) { _ = run.hidden.remove(i) }
    if step is not :checkpoint(_) {
      run.note(:did([step]))
      continue
    }

    run.hidden += appearing(mishaps, layout, round)
    felt = run.hidden.filter(fault => shows(run.progress.build, fault, covers))
    dead = layout.positions().filter(key => felt.any(fault => fault.silences(key)))
    try_keys(edit run, dead)
    round += 1
  }

  run
}

fn Simulation.try_every_key(edit self, dead: [Position]) {
  for entry in helpers.checkpoint_entries(@progress.build.layout, dead) { @note(entry) }
}

// Tries the keys that the checkpoint asks for, and no others.
fn Simulation.try_as_asked(edit self, dead: [Position]) {
  while not @progress.marks().is_complete() {
    asked = @progress.marks().keys(:untried)
    @note(:marked(asked.filter(key => dead.has(key)), :dead))
    @note(:marked(asked.filter(key => not dead.has(key)), :responds))
  }

  @note(:ended_checkpoint)

  // The repairs rest on how the rows and the columns of the dead keys really are.
  (keys, working) = (@progress.build.layout.positions(), @progress.build.working)
  found = keys.filter(key => not working.has(key))
  for key in keys {
    if found.any(other => other.row == key.row or other.column == key.column) {
      expect working.has(key) != dead.has(key)
    }
  }
}

// The board gets finished within the limit, with no fault left. Returns the steps that were done.
fn expect_mended(
  layout: Layout,
  mishaps: [Mishap],
  tries_every_key: Bool = false,
  habits: Habits = Habits {},
  presoldered: Presoldered = Presoldered {},
  covers: [Part] = [Part.diode],
  checkpoint_limit: Int = 99,
) -> List<Step> {
  ended = follow_steps(
    layout,
    mishaps,
    checkpoint_limit,
    (run, dead) => if tries_every_key { run.try_every_key(dead) } else { run.try_as_asked(dead) },
    habits: habits,
    presoldered: presoldered,
    covers: covers,
  )

  expect ended.progress.build.next() == :finished
  expect not ended.hidden.any(fault => shows(ended.progress.build, fault, covers))
  ended.progress.done
}

test "following the steps mends whatever is really wrong" (layout: Layout, mishaps: [Mishap; 6]) {
  set_time_limit(120s)
  _ = expect_mended(layout, mishaps, tries_every_key: true)
}

test "a bad diode is found, though its row and its column are both broken just beyond it" {
  mishaps = [
    mishap_at(:joint(:diode, at(0, 1)), 1),
    mishap_at(:gap(:row, at(0, 2)), 2),
    mishap_at(:gap(:column, at(1, 1)), 4),
    // These put the searches along the row and the column out of step.
    mishap_at(:controller, 0),
    mishap_at(:gap(:row, at(0, 0)), 0),
    mishap_at(:gap(:row, at(1, 0)), 3, round: 2),
  ]

  _ = expect_mended(:macropad, mishaps, tries_every_key: true)
}

test "trying only what's asked finds a fault that appears during a repair" (
  layout: Layout,
  mishaps: [Mishap; 6],
) {
  set_time_limit(120s)
  _ = expect_mended(layout, mishaps)
}

test "clearing only what's fine and choosing only what's wrong ends with no fault left" (
  layout: Layout,
  mishaps: [Mishap; 6],
  habits: Habits,
) {
  set_time_limit(240s)
  _ = expect_mended(layout, mishaps, habits: habits)
}

test "a fault in a part that came soldered is found and repaired like any other" (
  layout: Layout,
  presoldered: Presoldered,
  mishaps: [Mishap; 6],
  habits: Habits,
) {
  set_time_limit(240s)
  _ = expect_mended(layout, mishaps, habits: habits, presoldered: presoldered)
}

test "faults that only show once they're covered are all found, whatever else is wrong" (
  layout: Layout,
  presoldered: Presoldered,
  mishaps: [Mishap; 4],
  covers: [Part; 3],
  habits: Habits,
) {
  set_time_limit(240s)

  // These take up to eight repairs, and each can cost a whole search, as in the next test.
  _ = expect_mended(
    layout,
    mishaps,
    habits: habits,
    presoldered: presoldered,
    covers: covers,
    checkpoint_limit: 249,
  )
}

test "a covered joint whose repair doesn't take costs one more search each time" {
  (reflows, checkpoints) = each((1, 9), (2, 9 + 26), (4, 9 + 3 * 26))
  mishaps = List.filled(reflows, mishap_at(:joint(:socket, at(0, 0)), 14))
  done = expect_mended(:numpad, mishaps, covers: [Part.switch])
  expect done.count(step => step is :checkpoint(_)) == checkpoints
}

test "any part that only fails under another is replaced, and no part is replaced twice" {
  (part, cover) = each((Part.socket, Part.switch), (:diode, :socket), (:diode, :switch))
  (key, round): (u8, u8) = (each(0, 4, 8), each(0, 2))
  presoldered = Presoldered { diodes: true, sockets: each(false, true) }
  mishap = mishap_at(:dud(part, at(0, 0)), key, round: round)
  done = expect_mended(:macropad, [mishap], presoldered: presoldered, covers: [cover])
  replaced = done.filter(step => step is :repair(:dud(_, _)))
  expect replaced.last() == :repair(:dud(part, Layout.macropad.positions()[key]))
  expect Set.of(replaced).size == replaced.size
}

test "any wiring of a dead key can fail while any of its parts is repaired" {
  (part, retest): (Part, u8) = each((Part.diode, 1), (Part.socket, 2), (Part.switch, 3))
  wiring = each(
    Fault.controller,
    row_pin(0),
    helpers.column_pin(0),
    Fault.gap(:row, at(0, 0)),
    Fault.gap(:column, at(0, 0)),
  )

  _ = expect_mended(:macropad, [
    mishap_at(:joint(part, at(0, 0)), 4),
    mishap_at(wiring, 4, round: retest),
  ])
}
