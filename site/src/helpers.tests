import ./build { Build }
import ./faults { Fault }
import ./journal { Entry, Journal }
import ./layouts { Layout }
import ./matrix { Line, Position }
import ./parts { Part }
import ./presoldered { Presoldered }
import ./steps { Step }

pub fn at(row: u8, column: u8) -> Position { Position { row, column } }
pub fn row_pin(index: u8) -> Fault { :pin(Line { axis: :row, index }) }
pub fn column_pin(index: u8) -> Fault { :pin(Line { axis: :column, index }) }

// The entries for a checkpoint at which every key is marked, and just these are dead.
pub fn checkpoint_entries(layout: Layout, dead: [Position]) -> List<Entry> {
  [:marked(layout.positions(), :responds), :marked(dead, :dead), :ended_checkpoint]
}

// A build that has gone without a fault, as far as this step.
pub fn journal_up_to(
  layout: Layout,
  stop: Step,
  presoldered: Presoldered = Presoldered {},
) -> Journal {
  var log = Journal { layout, presoldered }
  for step in log.replay().build.forecast() {
    if step == stop { break }
    log.entries += entries_for(layout, step, [])
  }

  log
}

// A build that has come to its first repair, after just these keys were dead at a part's
// checkpoint.
pub fn journal_at_repair(
  layout: Layout,
  part: Part,
  dead: [Position],
  presoldered: Presoldered = Presoldered {},
) -> Journal {
  var log = journal_up_to(layout, :checkpoint(part), presoldered: presoldered)
  log.entries += checkpoint_entries(layout, dead)
  log
}

// A build in which these keys die at one part's checkpoint and stay dead, as far as this step.
pub fn journal_with_dead(layout: Layout, part: Part, dead: [Position], stop: Step) -> Journal {
  var log = journal_at_repair(layout, part, dead)
  for _ in 0..40 {
    step = log.replay().build.next()
    if step == stop { return log }
    log.entries += entries_for(layout, step, dead)
  }

  panic("the repairs never came to that step")
}

fn entries_for(layout: Layout, step: Step, dead: [Position]) -> List<Entry> {
  if step is :checkpoint(_) { checkpoint_entries(layout, dead) } else { [:did([step])] }
}

// Builds without a fault, as far as the checkpoint for this part.
pub fn built_up_to(layout: Layout, part: Part) -> Build {
  journal_up_to(layout, :checkpoint(part)).replay().build
}

// A macropad on which just these keys were dead at this part's checkpoint.
pub fn with_dead(part: Part, dead: [Position]) -> Build {
  journal_at_repair(:macropad, part, dead).replay().build
}

// Does to the board what the journal does as a checkpoint ends.
pub fn end_checkpoint(edit build: Build, working: [Position]) {
  build.resume_searches(working)
  build.record(working)
}
