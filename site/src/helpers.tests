import ./build { Build }
import ./faults { Fault }
import ./journal { Entry, Journal }
import ./layouts { Layout }
import ./matrix { Line, Position }
import ./parts { Part }
import ./presoldered { Presoldered }
import ./steps { Step }

pub fn at(row: u8, column: u8) -> Position { Position { row, column } }
pub fn row_pin(index: u8) -> Fault { :pin(Line { axis: :row, index }) }
pub fn column_pin(index: u8) -> Fault { :pin(Line { axis: :column, index }) }

// The entries for a checkpoint at which every key is marked, and just these are dead.
pub fn checkpoint_entries(layout: Layout, dead: [Position]) -> List<Entry> {
  [:marked(layout.positions(), :responds), :marked(dead, :dead), :ended_checkpoint]
}

// A build that has gone without a fault, as far as this step.
pub fn journal_up_to(
  layout: Layout,
  stop: Step,
  presoldered: Presoldered = Presoldered {},
) -> Journal {
  var log = Journal { layout, presoldered }
  for step in log.replay().build.forecast() {
    if step == stop { break }
    log.entries += entries_for(layout, step, [])
  }

  log
}

// A build that has come to its first repair, after just these keys were dead at a part's
// checkpoint.
pub fn journal_at_repair(
  layout: Layout,
  part: Part,
  dead: [Position],
  presoldered: Presoldered = Presoldered {},
) -> Journal {
  var log = journal_up_to(layout, :checkpoint(part), presoldered: presoldered)
  log.entries += checkpoint_entries(layout, dead)
  log
}

// A build in which these keys die at one part's checkpoint and stay dead, as far as this step.
pub fn journal_with_dead(layout: Layout, part: Part, dead: [Position], stop: Step) -> Journal {
  var log = journal_at_repair(layout, part, dead)
  for _ in 0..40 {
    step = log.replay().build.next()
    if step == stop { return log }
    log.entries += entries_for(layout, step, dead)
  }

  panic("the repairs never came to that step")
}

fn entries_for(layout: Layout, step: Step, dead: [Position]) -> List<Entry> {
  if step is :checkpoint(_) { checkpoint_entries(layout, dead) } else { [:did([step])] }
}

// A fault that appears just before one of the first checkpoints, and whose first repair may not
// take.
pub data Mishap { kind: Fault, key: u8, round: u8, is_stubborn: Bool }

pub fn mishap_at(kind: Fault, key: u8, round: u8 = 0) -> Mishap {
  Mishap { kind, key, round, is_stubborn: false }
}

fn Mishap.fault(self, layout: Layout) -> Fault {
  key = layout.positions()[Int(@key) % layout.keys().size]
  match @kind {
    :controller => :controller
    :pin(line) => :pin(key.line(line.axis))
    :gap(axis, _) => :gap(axis, key)
    :joint(part, _) => :joint(part, key)
    :dud(part, _) => :dud(part, key)
  }
}

// The faults that appear before this round. A stubborn one is listed twice.
pub fn appearing(mishaps: [Mishap], layout: Layout, round: Int) -> List<Fault> {
  mishaps
    .filter(it => Int(it.round) % 8 == round)
    .flat_map(it => List.filled(if it.is_stubborn { 2 } else { 1 }, it.fault(layout)))
}

// A part can only silence its key while it's on the board and isn't bypassed, and a stabilizer
// never does.
pub fn is_felt(build: Build, fault: Fault) -> Bool {
  (part, key) = fault.culprit() else return true
  part != :stabilizer and build.stacks[key].condition(part) is not (:missing | :bypassed)
}

// A part's fault only shows while its key has the part that `covers` gives for that key.
pub fn shows(build: Build, fault: Fault, covers: [Part]) -> Bool {
  (_, key) = fault.culprit() else return true
  is_felt(build, fault) and build.stacks[key].has(covers[Int(key.row + key.column) % covers.size])
}
