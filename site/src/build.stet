// A board that's being built, and what to do to it next.
//
// There's no fixed list of steps. Each one is worked out from the state of the board, so a part
// that a repair has taken off is asked for again by the same rule that asked for it the first time.
// Which repairs to ask for is up to search.stet.
import ./causes { Cause }
import ./faults { Fault }
import ./highlights
import ./layouts { Layout }
import ./matrix { Position }
import ./parts { Condition, Part, Stack, Touch }
import ./pcb { Pcb }
import ./presoldered { Presoldered }
import ./search { Search }
import ./steps { Step }

pub type Build {
  pub readonly layout: Layout,
  pub readonly controller: Condition = :missing,
  pub readonly stacks: Map<Position, Stack>,
  // The keys that responded at the latest checkpoint.
  pub readonly working: List<Position> = [],
  pub readonly search: Search = Search(),
}
  // No key of the layout is left out, and nor is any wide or tall key's stabilizer.
  claim every key in @layout.keys() {
    @stacks.has(key.at) and @stacks[key.at].takes(:stabilizer) == key.needs_stabilizer()
  }

  // No repair is ever waiting for a fault that a working key rules out.
  claim every fault in @search.repairs {
    every at in @working { not fault.silences(at) }
  }

  // Nor is one waiting unless some key is dead.
  claim @search.repairs.is_empty() or any at, _ in @stacks { not @working.has(at) }

  claim if @controller is :missing | :loose { @working.is_empty() }
  claim if @search.has_only_cleared {
    every _, stack in @stacks { stack.has(:diode) }
  }

  // A part that's to be repaired is on the board, and isn't bypassed.
  claim every fault in @search.repairs {
    if fault.culprit() is some((part, at)) { @stacks.has(at) and @stacks[at].relies_on(part) }
  }

  claim @search.memory.is_about(@stacks)

  // A dead key doesn't count as having passed, even with its outer parts taken off.
  claim every at, stack in @stacks { @working.has(at) or not stack.has_passed() }

  // Sockets are only bypassed until the diodes have all passed.
  claim if any _, stack in @stacks { stack.condition(:socket) == :bypassed } {
    (every _, stack in @stacks { stack.outermost() == :diode })
      and any _, stack in @stacks { stack.condition(:diode) != :tested }
  }

pub fn Build.new(layout: Layout, presoldered: Presoldered = Presoldered {}) -> Build {
  claim result.layout == layout
  claim result.working.is_empty()
  claim result.search.repairs.is_empty() and result.search.memory.tried.is_empty()

  // The board has just the parts that came soldered, and none of them has been tested.
  claim result.controller == if presoldered.controller { :fitted } else { :missing }
  claim every _, stack in result.stacks {
    every part: Part {
      stack.has(part) == presoldered.has(part) and stack.condition(part) is not (:loose | :tested)
    }
  }

  Build {
    layout,
    controller: if presoldered.controller { :fitted } else { :missing },
    stacks: Map.of(
      layout.keys(),
      key => (key.at, Stack(key.needs_stabilizer(), presoldered: presoldered)),
    ),
  }
}

pub fn Build.next(self) -> Step {
  // No part is prompted while something it would cover is unfitted or untested.
  claim if result is :fit(part, at) | :repair(:joint(part, at)) | :repair(:dud(part, at)) {
    @stacks.has(at) and @stacks[at].is_ready_for(part)
  }

  // Nobody is sent to work on a part that's under another.
  claim if result is :fit(part, at)
      | :remove(part, at)
      | :repair(:joint(part, at))
      | :repair(:dud(part, at)) {
    @stacks.has(at) and @stacks[at].in_the_way_of(part) is none
  }

  claim if result is :repair(fault) {
    every at in @working { not fault.silences(at) }
  }

  // The board isn't called finished until every part of every key has been tested.
  claim if result == :finished {
    every _, stack in @stacks {
      every part: Part { not stack.takes(part) or stack.condition(part) == :tested }
    }
  }

  // A key that was dead when it was last tried gets nothing more put over its joints, and keeps the
  // board from being finished, however often it had passed before.
  claim if result is :fit(:socket | :switch, at) { @working.has(at) }
  claim if result == :finished {
    every key in @layout.keys() { @working.has(key.at) }
  }

  // Repairs come before anything else.
  claim result.is_repair() == not @search.repairs.is_empty()

  // A repair is the suspect's own, and a part only comes off if it covers the suspect.
  claim if result is :repair(fault) { @suspect() == fault }
  claim if result is :remove(upper, at) {
    @suspect()?.culprit() is some((part, key)) and key == at and parts.covers(upper, part)
  }

  // Keys aren't tried until the controller and all their diodes are soldered.
  claim if result is :checkpoint(_) {
    @controller is not (:missing | :loose)
      and every _, stack in @stacks { stack.condition(:diode) is :fitted | :tested }
  }

  // Until there's a repair, no step fits a part that came soldered.
  claim every kit: Presoldered {
    if @is_intact(kit) { not kit.includes(result) }
  }

  // A socket is only bypassed at the diodes' own checkpoint.
  claim if result is :checkpoint(part) and @touches().has(:rings) { part == :diode }

  if @suspect() is some(fault) { return @step_toward(fault) }
  if @controller == :missing { return :place_controller }
  if @controller == :loose { return :solder_controller }
  @next_for(:diode)
    else @next_for(:socket)
    else @next_for(:stabilizer)
    else @next_for(:switch)
    else :finished
}

// No repair is waiting, and all that came soldered still is.
pub spec fn Build.is_intact(self, kit: Presoldered) -> Bool {
  @search.repairs.is_empty()
    and (not kit.controller or @controller is not (:missing | :loose))
    and every _, stack in @stacks {
      every part: Part {
        not kit.has(part) or stack.condition(part) is not (:missing | :loose)
      }
    }
}

// The ways to try the keys as they are now. A retest can have several, whichever part it's for.
pub fn Build.touches(self) -> List<Touch> {
  claim every touch: Touch {
    result.has(touch) == any _, stack in @stacks { stack.touch() == touch }
  }

  Touch.all.filter(touch => @stacks.any((_, stack) => stack.touch() == touch))
}

// The cause that the next step is meant to repair, or to uncover.
pub fn Build.suspect(self) -> Fault? { @search.suspect() }

// This is none once every key that takes this part has a tested one.
fn Build.next_for(self, part: Part) -> Step? {
  if @first_key(part, :loose) is some(at) { return :fit(part, at) }
  if @first_key(part, :missing) is some(at) {
    return if part == :diode { :place_diodes(at.row) } else { :fit(part, at) }
  }

  untested = try @first_key(part, :fitted)
  if part == :stabilizer { :try_stabilizer(untested) } else { :checkpoint(part) }
}

fn Build.first_key(self, part: Part, condition: Condition) -> Position? {
  for at, stack in @stacks {
    if stack.takes(part) and stack.condition(part) == condition { return at }
  }

  none
}

// The repair itself, or else the removal of a part that's in its way.
fn Build.step_toward(self, fault: Fault) -> Step {
  if fault.culprit() is some((part, at)) and @stacks[at].in_the_way_of(part) is some(upper) {
    return :remove(upper, at)
  }

  :repair(fault)
}

// Notes that the next step has been done. A checkpoint can only be passed by `record`.
pub fn Build.advance(edit self) {
  // Soldering a part never counts as testing it.
  claim every at, stack in @stacks {
    every part: Part {
      if part != :stabilizer and stack.condition(part) == :tested {
        (old @stacks)[at].condition(part) == :tested
      }
    }
  }

  // A stabilizer only passes by the step that tries it.
  claim every at, stack in @stacks {
    if stack.condition(:stabilizer) == :tested {
      (old @stacks)[at].condition(:stabilizer) == :tested
        or (old self).next() == :try_stabilizer(at)
    }
  }

  // Nothing happens to the keys that the step isn't about.
  claim every at, stack in @stacks {
    stack == (old @stacks)[at]
      or (old self).next().key() == at
      or (old self).next() == :place_diodes(at.row)
      or is_wired(@layout, (old self).next(), at)
  }

  // A part that has just been fitted, reflowed or replaced has to be tested, even if it had passed.
  claim if (old self).next() is :fit(part, at) | :repair(:joint(part, at) | :dud(part, at)) {
    @stacks[at].condition(part) is :loose | :fitted
  }

  // So has any key whose holes a repair rings, whichever key the repair is meant for.
  claim every board: Pcb {
    if board.layout == @layout
        and (old self).next() is :repair(fault)
        and highlights.holes_for(board, :repair(fault)) returns holes {
      every hole in holes {
        if hole is :pad(at, _) and @stacks.has(at) { not @stacks[at].has_passed() }
      }
    }
  }

  // A key that has had a part taken off has to respond again before that goes back on.
  claim if (old self).next() is :remove(_, at) { not @working.has(at) }

  // A diode that's worked on from the back is left loose, and stays so until a step on the front.
  spec side = highlights.side_for((old self).next())
  claim if (old self).next() is :fit(:diode, at) | :repair(:joint(:diode, at) | :dud(:diode, at)) {
    (@stacks[at].condition(:diode) == :loose) == (side == :back)
  }

  claim every at, stack in @stacks {
    if side == :back and (old @stacks)[at].condition(:diode) is :missing | :loose {
      stack.condition(:diode) is :missing | :loose
    }
  }

  // No work finishes a board, since whatever was done has still to be tested.
  claim if (old self).next() != :finished and not @stacks.is_empty() { @next() != :finished }

  // Only a repair undoes what came soldered.
  claim every kit: Presoldered {
    if (old self).is_intact(kit) { @is_intact(kit) }
  }

  // The search hears of each piece of work.
  claim if (old self).next() is :checkpoint(_) | :finished {
    identical(self, old self)
  } else {
    @search == (old @search).after_work((old self).next())
  }

  claim @working == old @working and @layout == old @layout
  claim every at: Position { @stacks.has(at) == (old @stacks).has(at) }

  step = @next()
  match step {
    :place_controller => @controller = :loose
    :solder_controller => @controller = :fitted
    :place_diodes(row) => for at, edit stack in @stacks {
      if at.row == row and not stack.has(:diode) { stack.set(:diode, :loose) }
    }
    :fit(part, at) => @stacks[at].set(part, :fitted)
    :try_stabilizer(at) => @stacks[at].set(:stabilizer, :tested)
    :remove(part, at) => {
      @stacks[at].set(part, :missing)

      // The repair may yet be dropped, and the key mustn't then pass on what this has uncovered.
      @stacks[at].call_for_retest()
    }
    :repair(fault) => {
      if fault.culprit() is some((part, at)) {
        @stacks[at].set(part, if fault is :dud(:diode, _) { :loose } else { :fitted })
      }

      retest_wired_keys(edit @stacks, @layout, step)
    }
    :checkpoint(_) | :finished => return
  }

  @search = @search.after_work(step)
}

fn retest_wired_keys(edit stacks: Map<Position, Stack>, layout: Layout, step: Step) {
  claim every at: Position { stacks.has(at) == (old stacks).has(at) }
  claim every at, stack in stacks {
    if is_wired(layout, step, at) {
      stack.awaits_retest((old stacks)[at])
    } else {
      stack == (old stacks)[at]
    }
  }

  for at, edit stack in stacks {
    invariant every key, other in stacks {
      if is_wired(layout, step, key) and not _rest.has(key) {
        other.awaits_retest((old stacks)[key])
      } else {
        other == (old stacks)[key]
      }
    }

    if is_wired(layout, step, at) { stack.call_for_retest() }
  }
}

// Whether this step solders one end of a wire to this key.
fn is_wired(layout: Layout, step: Step, at: Position) -> Bool {
  step is :repair(:gap(axis, before))
    and (at == before or layout.key_before(axis, before)?.at == at)
}

// Notes that the suspect has been checked, and is fine.
pub fn Build.clear(edit self) {
  claim has_same_board(self, old self)
  claim identical(@search, (old @search).after_clearing(@stacks, @working))
  claim if (old self).suspect() is not none { @next() != :finished }

  @search = @search.after_clearing(@stacks, @working)
}

pub fn Build.other_causes(self) -> List<Cause> { @search.other_causes(@stacks, @working) }

// Puts this cause's repairs in place of the suspect's. Returns false if it isn't one of the others.
pub fn Build.choose(edit self, cause: Cause) -> Bool {
  claim has_same_board(self, old self)
  claim result == (old self).other_causes().has(cause)
  claim if result {
    not cause.faults.is_empty() and @search == (old @search).after_choosing(cause, @stacks)
  } else {
    identical(self, old self)
  }

  claim every fault: Fault {
    if (old @search).has_set_aside(fault) {
      @search.has_set_aside(fault) or cause.faults.has(fault)
    }
  }

  if not @other_causes().has(cause) { return false }
  @search = @search.after_choosing(cause, @stacks)
  true
}

// No work has been done, and no key has passed.
pub spec fn has_same_board(now: Build, before: Build) -> Bool {
  now.layout == before.layout
    and now.controller == before.controller
    and identical(now.stacks, before.stacks)
    and now.working == before.working
}

// What would be blamed, if a checkpoint found that just these keys respond.
pub fn Build.suspects(self, working: [Position]) -> List<Fault> {
  // So the search's claims about a checkpoint's repairs hold of these too.
  claim result == @search.resumed(@stacks, working).after_checkpoint(@stacks, working).repairs

  @search.resumed(@stacks, working).after_checkpoint(@stacks, working).repairs
}

// Resumes the paused search of each key that's dead again. This comes just before `record`.
pub fn Build.resume_searches(edit self, working: [Position]) {
  claim has_same_board(self, old self) and @search == (old @search).resumed(@stacks, working)

  @search = @search.resumed(@stacks, working)
}

// Ends a checkpoint at which these keys responded, and lines up repairs for the others.
pub fn Build.record(edit self, working: [Position]) {
  // A part only passes if its own key responded, and it's on the board and wasn't bypassed.
  claim every at, stack in @stacks {
    every part: Part {
      if stack.condition(part) == :tested and (old @stacks)[at].condition(part) != :tested {
        working.has(at) and (old @stacks)[at].relies_on(part) and part != :stabilizer
      }
    }
  }

  // A socket only passes at a checkpoint that calls for its contacts to be touched.
  claim every at, stack in @stacks {
    if stack.condition(:socket) == :tested and (old @stacks)[at].condition(:socket) != :tested {
      (old @stacks)[at].touch() == :contacts and (old self).touches().has(:contacts)
    }
  }

  // A key that's dead is no longer tested, even if it had passed, and one that responds is. Once
  // they all respond, any socket that was bypassed is waiting for a test of its own.
  claim if (old self).next() is :checkpoint(_) {
    every at, stack in @stacks {
      if (old @stacks)[at].condition(:socket) == :bypassed and @search.repairs.is_empty() {
        stack.condition(:socket) == :fitted
      } else {
        stack.has_passed() == working.has(at)
      }
    }
  } else {
    identical(self, old self)
  }

  // The search hears what was found.
  claim if (old self).next() is :checkpoint(_) {
    @working == working and @search == (old @search).after_checkpoint(old @stacks, working)
  }

  claim every kit: Presoldered {
    if (old self).is_intact(kit) and every at, _ in old @stacks { working.has(at) } {
      @is_intact(kit)
    }
  }

  claim every at: Position { @stacks.has(at) == (old @stacks).has(at) }

  if @next() is not :checkpoint(_) { return }
  @search = @search.after_checkpoint(@stacks, working)
  @working = working
  record_tests(edit @stacks, working, @search.repairs.is_empty())
}

fn record_tests(edit stacks: Map<Position, Stack>, working: [Position], all_respond: Bool) {
  proved require every at, stack in stacks {
    stack.has(:diode) and (working.has(at) or not all_respond)
  }

  claim every at: Position { stacks.has(at) == (old stacks).has(at) }
  claim every at, stack in stacks {
    is_recorded(stack, (old stacks)[at], working.has(at), all_respond)
  }

  for at, edit stack in stacks {
    invariant every key, other in stacks {
      if _rest.has(key) {
        other == (old stacks)[key]
      } else {
        is_recorded(other, (old stacks)[key], working.has(key), all_respond)
      }
    }

    stack.record_test(working.has(at))
    if all_respond and stack.condition(:socket) == :bypassed { stack.set(:socket, :fitted) }
  }
}

// Only the part that was under test has changed, and a socket that needn't be bypassed any more.
spec fn is_recorded(now: Stack, before: Stack, responds: Bool, all_respond: Bool) -> Bool {
  now.takes(:stabilizer) == before.takes(:stabilizer) and every part: Part {
    if part == before.outermost() {
      now.condition(part) == if responds { :tested } else { :fitted }
    } else if all_respond and before.condition(part) == :bypassed {
      now.condition(part) == :fitted
    } else {
      now.condition(part) == before.condition(part)
    }
  }
}

// The keys that have passed, and have had nothing done to them since.
pub fn Build.passed(self) -> List<Position> {
  claim every at: Position {
    result.has(at) == (@stacks.has(at) and @stacks[at].has_passed())
  }

  @stacks.keys().filter(at => @stacks[at].has_passed())
}

// The steps that are left, if every checkpoint from here on passes.
pub fn Build.forecast(self) -> List<Step> {
  var future = copy self, steps = List<Step>()
  loop {
    step = future.next()
    if step == :finished { return steps }
    if step is :checkpoint(_) { future.record(@layout.positions()) } else { future.advance() }
    steps.push(step)
  }
}
