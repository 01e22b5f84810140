// All that the builder has done, which is what the page saves. The board is rebuilt from it by the
// usual rules, so no saved text can lead to a state that they forbid, and Undo just drops an entry.
import json { Json }
import ./build { Build }
import ./layouts { Layout }
import ./marks { Mark, Marks }
import ./matrix { Position }
import ./steps { Step }
import ./faults { Fault }

pub type Entry = did(List<Step>) | marked(keys: List<Position>, mark: Mark) | ended_checkpoint
pub Entry is Json

pub data Journal { layout: Layout, entries: List<Entry> = [] }
Journal is Json

pub data Progress { build: Build, done: List<Step>, marks: Marks }

pub fn Journal.replay(self) -> Progress {
  bare = Build(@layout)
  var progress = Progress { marks: opening_marks(bare), build: bare, done: [] }
  for entry in @entries { _ = progress.apply(entry) }
  progress
}

// An entry is dropped if it doesn't apply, as when another tab has already done that step.
pub fn Journal.add(edit self, entry: Entry) {
  var progress = @replay()
  if progress.apply(entry) { @entries.push(entry) }
}

pub fn Journal.undo(edit self) { _ = @entries.pop() }

// What the marks point to. Nothing is blamed until every key has been tried.
pub fn Progress.suspects(self) -> List<Fault> {
  if @marks.is_complete() { @build.suspects(@marks.keys(:responds)) } else { [] }
}

// Returns whether the entry applied.
fn Progress.apply(edit self, entry: Entry) -> Bool {
  due = @build.next()
  match entry {
    :did(steps) => return @work_through(steps)
    _ if due is not :checkpoint(_) => return false
    :marked(keys, mark) => @marks.set(keys, mark)
    :ended_checkpoint => {
      if not @marks.is_complete() { return false }
      @build.record(@marks.keys(:responds))
      @done.push(due)
      @marks = opening_marks(@build)
    }
  }

  true
}

// Does these steps for as long as each is the one that's due, and returns whether any was.
fn Progress.work_through(edit self, steps: [Step]) -> Bool {
  done_before = @done.size
  for step in steps {
    if step != @build.next() or step is :checkpoint(_) | :finished { break }
    @build.advance()
    @done.push(step)
  }

  if @done.size == done_before { return false }
  @marks = opening_marks(@build)
  true
}

// A key needn't be tried again if it has passed, and has had nothing done to it since.
fn opening_marks(board: Build) -> Marks {
  var by_key = Map<Position, Mark>()
  for at, stack in board.stacks {
    by_key[at] = if stack.has_passed() { :responds } else { :untried }
  }

  Marks { by_key }
}
