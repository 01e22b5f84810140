// All that the builder has done, which is what the page saves. The board is rebuilt from it by the
// usual rules, so no saved text can lead to a state that they forbid, and Undo just drops an entry.
import json { Json }
import ./build { Build }
import ./layouts { Layout }
import ./marks { Mark, Marks }
import ./matrix { Position }
import ./old_journals { JournalV1 }
import ./parts { Part }
import ./steps { Step }
import ./faults { Fault }

pub type Entry = did(List<Step>) | marked(keys: List<Position>, mark: Mark) | ended_checkpoint
pub Entry is Json

pub data Journal { layout: Layout, entries: List<Entry> = [] }

pub Journal is Json {
  // Entries are replayed by today's rules, so a change to which steps come up needs a new version.
  version = 2
  fn upgrade(take old: JournalV1) -> Journal {
    Journal { layout: old.layout, entries: old_journals.filled_in(old) }
  }
}

pub type Progress {
  pub readonly build: Build,
  pub readonly done: List<Step>,
  pub readonly marks: Marks,
}
  claim every at: Position { @marks.by_key.has(at) == @build.stacks.has(at) }

pub fn Journal.replay(self) -> Progress {
  claim result.build.layout == @layout

  // Nothing counts as tested unless the builder has said so.
  claim every at, stack in result.build.stacks {
    every part: Part {
      if stack.condition(part) == :tested {
        any entry in @entries { vouches_for(entry, part, at) }
      }
    }
  }

  bare = Build(@layout)
  var progress = Progress { marks: opening_marks(bare), build: bare, done: [] }
  for entry in @entries {
    invariant every at, stack in progress.build.stacks {
      every part: Part {
        if stack.condition(part) == :tested
            or (part != :stabilizer and progress.marks.of(at) == :responds) {
          any said in @entries { vouches_for(said, part, at) }
        }
      }
    }

    spec before = progress
    _ = progress.apply(entry)

    // A mark is either the builder's own, or stands for a test that the key has passed.
    prove every at, _ in progress.build.stacks {
      if progress.marks.of(at) == :responds {
        before.marks.of(at) == :responds
          or vouches_for(entry, :diode, at)
          or before.build.stacks[at].condition(:diode) == :tested
      }
    }
  }

  progress
}

spec fn vouches_for(entry: Entry, part: Part, at: Position) -> Bool {
  match entry {
    :did(steps) => part == :stabilizer and steps.has(:try_stabilizer(at))
    :marked(keys, mark) => part != :stabilizer and mark == :responds and keys.has(at)
    :ended_checkpoint => false
  }
}

// An entry is dropped if it doesn't apply, as when another tab has already done that step.
pub fn Journal.add(edit self, entry: Entry) {
  var progress = @replay()
  if progress.apply(entry) { @entries.push(entry) }
}

pub fn Journal.undo(edit self) { _ = @entries.pop() }

// What the marks point to. Nothing is blamed until every key has been tried.
pub fn Progress.suspects(self) -> List<Fault> {
  claim @marks.is_complete() or result.is_empty()
  claim if @marks.is_complete() {
    every at, mark in @marks.by_key {
      (mark == :dead) == any fault in result { fault.silences(at) }
    }
  }

  if @marks.is_complete() { @build.suspects(@marks.keys(:responds)) } else { [] }
}

// Returns whether the entry applied.
fn Progress.apply(edit self, entry: Entry) -> Bool {
  claim result or identical(self, old self)
  claim every at: Position { @build.stacks.has(at) == (old @build).stacks.has(at) }

  // A mark goes on just the keys that it names, and passes nothing by itself.
  claim if entry is :marked(keys, mark) {
    result == ((old @build).next() is :checkpoint(_))
      and identical(@build, old @build)
      and every at, was in (old @marks).by_key {
        @marks.of(at) == if result and keys.has(at) { mark } else { was }
      }
  }

  // A checkpoint ends once every key is marked, and passes just those that are marked as
  // responding.
  claim if entry == :ended_checkpoint {
    result
      == ((old @build).next() is :checkpoint(_)
        and every at, _ in (old @build).stacks { (old @marks).of(at) != :untried })
  }

  claim if result and entry == :ended_checkpoint {
    every at: Position { @build.working.has(at) == ((old @marks).of(at) == :responds) }
  } else {
    @build.working == (old @build).working
  }

  // A stabilizer passes only by an entry that tries it, and any other part only as a checkpoint
  // ends.
  claim every at, stack in @build.stacks {
    every part: Part {
      if stack.condition(part) == :tested and (old @build).stacks[at].condition(part) != :tested {
        if part == :stabilizer {
          vouches_for(entry, part, at)
        } else {
          entry == :ended_checkpoint and (old @marks).of(at) == :responds
        }
      }
    }
  }

  // No mark is carried over to the next step, unless its key has passed as it is now.
  claim if result and entry is not :marked(_, _) { are_fresh(@marks, @build) }

  due = @build.next()
  match entry {
    :did(steps) => return @work_through(steps)
    _ if due is not :checkpoint(_) => return false
    :marked(keys, mark) => @marks.set(keys, mark)
    :ended_checkpoint => {
      if not @marks.is_complete() { return false }
      @build.record(@marks.keys(:responds))
      @done.push(due)
      @marks = opening_marks(@build)
    }
  }

  true
}

// Does these steps for as long as each is the one that's due, and returns whether any was.
fn Progress.work_through(edit self, steps: [Step]) -> Bool {
  claim if result { are_fresh(@marks, @build) } else { identical(self, old self) }
  claim @build.working == (old @build).working and @build.layout == (old @build).layout
  claim every at: Position { @build.stacks.has(at) == (old @build).stacks.has(at) }
  claim every at, stack in @build.stacks {
    every part: Part {
      if stack.condition(part) == :tested and (old @build).stacks[at].condition(part) != :tested {
        part == :stabilizer and steps.has(:try_stabilizer(at))
      }
    }
  }

  done_before = @done.size
  for step in steps {
    if step != @build.next() or step is :checkpoint(_) | :finished { break }
    @build.advance()
    @done.push(step)
  }

  if @done.size == done_before { return false }
  @marks = opening_marks(@build)
  true
}

// A key needn't be tried again if it has passed, and has had nothing done to it since.
fn opening_marks(board: Build) -> Marks {
  claim are_fresh(result, board)
  claim every at: Position { result.by_key.has(at) == board.stacks.has(at) }

  var by_key = Map<Position, Mark>()
  for at, stack in board.stacks {
    by_key[at] = if stack.has_passed() { :responds } else { :untried }
  }

  Marks { by_key }
}

// A key is marked as responding if its diode is tested, as are its socket and its switch if it has
// them. Any other key is untried.
spec fn are_fresh(marks: Marks, board: Build) -> Bool {
  every at, stack in board.stacks {
    is_tested = stack.condition(:diode) == :tested
      and stack.condition(:socket) is (:missing | :tested)
      and stack.condition(:switch) is (:missing | :tested)
    marks.of(at) == if is_tested { :responds } else { :untried }
  }
}
