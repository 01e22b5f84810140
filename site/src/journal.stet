// All that the builder has done, which is what the page saves. The board is rebuilt from it by the
// usual rules, so no saved text can lead to a state that they forbid, and Undo just drops an entry.
import json { Json }
import ./build { Build }
import ./causes { Cause }
import ./faults { Fault }
import ./layouts { Layout }
import ./marks { Mark, Marks }
import ./matrix { Position }
import ./parts { Part, Stack }
import ./presoldered { Presoldered }
import ./steps { Step }

part history

pub type Entry =
  | did(List<Step>)
  | marked(keys: List<Position>, mark: Mark)
  | ended_checkpoint
  | cleared(suspect: Fault)
  | chose(cause: Cause, passed_over: Fault)
  // These two are historic. They only come from earlier versions' saves, and history.stet has
  // their rules.
  | ended_by_version_2
  | ended_by_version_3

pub Entry is Json {
  ended_by_version_2 as "ended_on_old_marks"
  ended_by_version_3 as "ended_without_resuming"
}

pub data Journal {
  layout: Layout,
  // This isn't an entry, so Undo can't take it back.
  presoldered: Presoldered = Presoldered {},
  entries: List<Entry> = [],
}

pub Journal is Json {
  // Entries are replayed by today's rules, so a change to which steps come up needs a new version.
  version = 4
  fn upgrade(take old: JournalV3) -> Journal {
    Journal { layout: old.layout, presoldered: old.presoldered, entries: from_version_3(old) }
  }
}

pub type Progress {
  pub readonly build: Build,
  pub readonly done: List<Step>,
  // The step on the card before this one, whether or not it was done.
  pub readonly just_left: Step? = none,
  // The marks that the builder has made at this checkpoint. Every other key is untried here.
  pub readonly new_marks: Marks,
}
  claim every at: Position { @new_marks.by_key.has(at) == @build.stacks.has(at) }

pub fn Journal.replay(self) -> Progress {
  claim result.build.layout == @layout

  // Nothing counts as tested unless the builder has said so.
  claim every at, stack in result.build.stacks {
    every part: Part {
      if stack.condition(part) == :tested {
        any entry in @entries { vouches_for(entry, part, at) }
      }
    }
  }

  // If every key responds, nobody is asked to fit a part that came soldered.
  spec all_respond = every entry in @entries { entry is not :marked(_, :dead) }
  claim if all_respond { not @presoldered.includes(result.build.next()) }

  unboxed = Build(@layout, presoldered: @presoldered)
  var progress = Progress { new_marks: no_marks(unboxed), build: unboxed, done: [] }
  for entry in @entries {
    invariant every at, stack in progress.build.stacks {
      every part: Part {
        if stack.condition(part) == :tested
            or (part != :stabilizer and progress.new_marks.of(at) == :responds) {
          any said in @entries { vouches_for(said, part, at) }
        }
      }
    }

    invariant if all_respond { progress.is_untroubled(@presoldered) }

    _ = if entry.is_historic() { progress.apply_historic(entry) } else { progress.apply(entry) }
  }

  progress
}

spec fn Progress.is_untroubled(self, kit: Presoldered) -> Bool {
  @build.is_intact(kit) and every at: Position { @new_marks.of(at) != :dead }
}

spec fn vouches_for(entry: Entry, part: Part, at: Position) -> Bool {
  match entry {
    :did(steps) => part == :stabilizer and steps.has(:try_stabilizer(at))
    :marked(keys, mark) => part != :stabilizer and mark == :responds and keys.has(at)
    else => false
  }
}

// An entry is dropped if it doesn't apply, as when another tab has already done that step.
pub fn Journal.add(edit self, entry: Entry) {
  claim @entries == old @entries or (@entries == old @entries + [entry] and not entry.is_historic())

  var progress = @replay()
  if progress.apply(entry) { @entries.push(entry) }
}

pub fn Journal.undo(edit self) { _ = @entries.pop() }

// What the checkpoint shows: the new marks, and the old ones that no dead key casts doubt on.
pub fn Progress.marks(self) -> Marks {
  claim every at: Position { result.by_key.has(at) == @build.stacks.has(at) }
  spec lacks_a_switch = any _, stack in @build.stacks { stack.condition(:switch) == :missing }
  claim every at, stack in @build.stacks {
    if @new_marks.of(at) != :untried {
      result.of(at) == @new_marks.of(at)
    } else if lacks_a_switch and is_tested(stack) and not @new_marks.casts_doubt_on(at) {
      result.of(at) == :responds
    } else {
      result.of(at) == :untried
    }
  }

  claim if result.is_complete() {
    every at, _ in @build.stacks {
      if result.of(at) == :dead { are_lines_tried(at, @new_marks) }
    }
  }

  @new_marks.trusting(@old_marks().filter(at => not @new_marks.casts_doubt_on(at)))
}

// Whether a key that had an old mark is waiting to be tried again.
pub fn Progress.is_asking_again(self) -> Bool {
  shown = @marks()
  @old_marks().any(at => shown.of(at) == :untried)
}

// Whether any repair has been done since the last checkpoint ended.
pub fn Progress.follows_a_repair(self) -> Bool {
  @done.last_where(step => step is :repair(_) | :checkpoint(_)) is some(:repair(_))
}

// The keys that the checkpoint started with as responding. Pressing switches is quick, and no later
// test would catch what the last repair broke, so there are none once every key has its switch.
fn Progress.old_marks(self) -> List<Position> {
  if @build.stacks.all((_, stack) => stack.has(:switch)) { [] } else { @build.passed() }
}

// A key's diode is tested, as are its socket and its switch if it has them and they aren't
// bypassed.
spec fn is_tested(stack: Stack) -> Bool {
  stack.condition(:diode) == :tested
    and stack.condition(:socket) is (:missing | :bypassed | :tested)
    and stack.condition(:switch) is (:missing | :tested)
}

// What the marks point to. Nothing is blamed until every key has been tried.
pub fn Progress.suspects(self) -> List<Fault> {
  claim @marks().is_complete() or result.is_empty()
  claim if @marks().is_complete() {
    every at, mark in @marks().by_key {
      (mark == :dead) == any fault in result { fault.silences(at) }
    }
  }

  claim rest_on_new_marks(result, @new_marks)

  shown = @marks()
  if shown.is_complete() { @build.suspects(shown.keys(:responds)) } else { [] }
}

// The whole row and the whole column of each key that these faults would silence have been tried.
spec fn rest_on_new_marks(blamed: [Fault], new_marks: Marks) -> Bool {
  every at, _ in new_marks.by_key {
    if any fault in blamed { fault.silences(at) } { are_lines_tried(at, new_marks) }
  }
}

spec fn are_lines_tried(at: Position, tried: Marks) -> Bool {
  every other, mark in tried.by_key {
    if other.row == at.row or other.column == at.column { mark != :untried }
  }
}

// Returns whether the entry applied. A historic one never does.
fn Progress.apply(edit self, entry: Entry) -> Bool {
  claim result or identical(self, old self)
  claim every at: Position { @build.stacks.has(at) == (old @build).stacks.has(at) }

  // A mark goes on just the keys that it names, and passes nothing by itself.
  claim if entry is :marked(keys, mark) {
    result == ((old @build).next() is :checkpoint(_))
      and identical(@build, old @build)
      and every at, was in (old @new_marks).by_key {
        @new_marks.of(at) == if result and keys.has(at) { mark } else { was }
      }
  }

  // A checkpoint ends once every key is marked, and passes just those that are marked as
  // responding.
  spec is_ending = entry == :ended_checkpoint
  spec last_marks = (old self).marks()
  claim if is_ending {
    result
      == ((old @build).next() is :checkpoint(_)
        and every at, _ in (old @build).stacks { last_marks.of(at) != :untried })
  }

  claim if result and is_ending {
    every at: Position { @build.working.has(at) == (last_marks.of(at) == :responds) }
  } else {
    @build.working == (old @build).working
  }

  // It resumes any paused search first, and its repairs are the ones that the card listed.
  spec before = old @build
  claim if result and is_ending {
    @build.search == before.search.resumed(before.stacks, @build.working)
        .after_checkpoint(before.stacks, @build.working)
      and @build.search.repairs == (old self).suspects()
  }

  // No repair is chosen on the strength of an old mark in a dead key's row or column.
  claim if result and is_ending { rest_on_new_marks(@build.search.repairs, old @new_marks) }

  // A board is only finished by a checkpoint at which every key got a new mark that it responds.
  claim if result and @build.next() == :finished {
    every at, _ in @build.stacks { is_ending and (old @new_marks).of(at) == :responds }
  }

  // A stabilizer passes only by an entry that tries it, and any other part only as a checkpoint
  // ends, by a new mark.
  claim every at, stack in @build.stacks {
    every part: Part {
      if stack.condition(part) == :tested and (old @build).stacks[at].condition(part) != :tested {
        if part == :stabilizer {
          vouches_for(entry, part, at)
        } else {
          is_ending and (old @new_marks).of(at) == :responds
        }
      }
    }
  }

  // Clearing or choosing never passes a key, or counts as work on the board.
  claim if entry is :cleared(_) | :chose(_, _) {
    build.has_same_board(@build, old @build) and @done == old @done
  }

  // A suspect that's cleared isn't asked for again until it's chosen, or a checkpoint finds that
  // one of its keys responds or has run out of suspects.
  claim if entry is :cleared(fault) {
    result == ((old @build).suspect() == fault)
      and (not result or @build.search.has_set_aside(fault))
  }

  claim every fault: Fault {
    if before.search.has_set_aside(fault) and not @build.search.has_set_aside(fault) {
      (entry is :chose(cause, _) and cause.faults.has(fault))
        or (is_ending
          and not before.search.resumed(before.stacks, @build.working)
            .is_still_searching(fault, before.stacks, @build.working))
    }
  }

  // It takes a dead key to undo anything that came soldered.
  claim every kit: Presoldered {
    if (old self).is_untroubled(kit) and entry is not :marked(_, :dead) { @is_untroubled(kit) }
  }

  // No mark is new once anything else has been done.
  claim if result and entry is not :marked(_, _) { is_blank(@new_marks) }

  match entry {
    :did(steps) => return @work_through(steps)
    :cleared(suspect) => return @clear(suspect)
    :chose(cause, passed_over) => return @choose(cause, passed_over)
    _ if @build.next() is not :checkpoint(_) => return false
    :marked(keys, mark) => @new_marks.set(keys, mark)
    :ended_checkpoint => return @end_checkpoint(@marks())
    :ended_by_version_2 | :ended_by_version_3 => return false
  }

  true
}

fn Progress.end_checkpoint(edit self, take last_marks: Marks) -> Bool {
  proved require @build.next() is :checkpoint(_)
  proved require every at: Position { last_marks.by_key.has(at) == @build.stacks.has(at) }
  claim result == every at, _ in (old @build).stacks { last_marks.of(at) != :untried }
  claim if result { @has_ended_on(last_marks, old @build) } else { identical(self, old self) }

  if not last_marks.is_complete() { return false }
  @build.resume_searches(last_marks.keys(:responds))
  @record(last_marks)
  true
}

// Passes the keys that these marks call working, and lines up repairs for the others.
fn Progress.record(edit self, last_marks: Marks) {
  proved require @build.next() is :checkpoint(_) and last_marks.is_complete()
  proved require every at: Position { last_marks.by_key.has(at) == @build.stacks.has(at) }
  claim @has_ended_on(last_marks, old @build)

  spec before = old @build
  claim every fault: Fault {
    if before.search.has_set_aside(fault)
        and before.search.is_still_searching(fault, before.stacks, @build.working) {
      @build.search.has_set_aside(fault)
    }
  }

  @done.push(@build.next())
  @just_left = @build.next()
  @build.record(last_marks.keys(:responds))
  @new_marks = no_marks(@build)
}

// The keys that these marks call working have passed, and the repairs reach just the dead ones.
spec fn Progress.has_ended_on(self, last_marks: Marks, before: Build) -> Bool {
  is_blank(@new_marks)
    and (every at: Position { @build.working.has(at) == (last_marks.of(at) == :responds) })
    and every at, stack in before.stacks {
      (last_marks.of(at) == :dead) == (any fault in @build.search.repairs { fault.silences(at) })
        and (@build.next() != :finished or (stack.has(:switch) and last_marks.of(at) == :responds))
    }
}

// Does these steps for as long as each is the one that's due, and returns whether any was.
fn Progress.work_through(edit self, steps: [Step]) -> Bool {
  claim if result { is_blank(@new_marks) } else { identical(self, old self) }
  claim if result and not @build.stacks.is_empty() { @build.next() != :finished }
  claim @build.working == (old @build).working and @build.layout == (old @build).layout
  claim every fault: Fault {
    if (old @build).search.has_set_aside(fault) { @build.search.has_set_aside(fault) }
  }

  claim every at: Position { @build.stacks.has(at) == (old @build).stacks.has(at) }
  claim every at, stack in @build.stacks {
    every part: Part {
      if stack.condition(part) == :tested and (old @build).stacks[at].condition(part) != :tested {
        part == :stabilizer and steps.has(:try_stabilizer(at))
      }
    }
  }

  done_before = @done.size
  for step in steps {
    if step != @build.next() or step is :checkpoint(_) | :finished { break }
    @build.advance()
    @done.push(step)
    @just_left = step
  }

  if @done.size == done_before { return false }
  @new_marks = no_marks(@build)
  true
}

fn Progress.clear(edit self, suspect: Fault) -> Bool {
  if @build.suspect() != suspect { return false }
  @just_left = @build.next()
  @build.clear()
  @new_marks = no_marks(@build)
  true
}

fn Progress.choose(edit self, cause: Cause, passed_over: Fault) -> Bool {
  step = @build.next()
  if @build.suspect() != passed_over or not @build.choose(cause) { return false }
  @just_left = step
  @new_marks = no_marks(@build)
  true
}

fn no_marks(board: Build) -> Marks {
  claim is_blank(result)
  claim every at: Position { result.by_key.has(at) == board.stacks.has(at) }

  Marks { by_key: Map.of(board.stacks.keys(), at => (at, Mark.untried)) }
}

spec fn is_blank(marks: Marks) -> Bool {
  every at: Position { marks.of(at) == :untried }
}
