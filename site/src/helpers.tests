import ./faults { Fault }
import ./journal { Journal }
import ./layouts { Layout }
import ./matrix { Line, Position }
import ./parts { Part }
import ./steps { Step }

pub fn at(row: u8, column: u8) -> Position { Position { row, column } }
pub fn row_pin(index: u8) -> Fault { :pin(Line { axis: :row, index }) }
pub fn column_pin(index: u8) -> Fault { :pin(Line { axis: :column, index }) }

// A build that has gone without a fault, as far as this step.
pub fn journal_up_to(layout: Layout, stop: Step) -> Journal {
  var log = Journal { layout }
  for step in log.replay().build.forecast() {
    if step == stop { break }
    if step is :checkpoint(_) {
      log.entries += [:marked(layout.positions(), :responds), :ended_checkpoint]
    } else {
      log.entries.push(:did([step]))
    }
  }

  log
}

// A build in which these keys die at one part's checkpoint and stay dead, as far as this step.
pub fn journal_with_dead(layout: Layout, part: Part, dead: [Position], stop: Step) -> Journal {
  var log = journal_up_to(layout, :checkpoint(part))
  for _ in 0..40 {
    step = log.replay().build.next()
    if step == stop { return log }
    if step is :checkpoint(_) {
      log.entries += [
        :marked(layout.positions(), :responds),
        :marked(dead, :dead),
        :ended_checkpoint,
      ]
    } else {
      log.entries.push(:did([step]))
    }
  }

  panic("the repairs never came to that step")
}
