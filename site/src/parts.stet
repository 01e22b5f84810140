// The parts under one key, and the rule about which of them covers which.
import json { Json }
import ./presoldered { Presoldered }

// These are in the order that they go on.
pub type Part = diode | socket | stabilizer | switch
pub Part is Json

// A socket lies across one leg of its diode. A switch sits on the diode's joints, on the socket's
// contacts and over the stabilizer's wire.
pub table covers(upper: Part, lower: Part) -> Bool {
  :socket | :diode                           => true
  :switch | :diode or :socket or :stabilizer => true
  _       | _                                => false
}

// A part that's loose is in its holes, and isn't soldered yet. A socket that came soldered is
// bypassed until the diodes have passed, since they're tested on the copper rings and not through
// it.
pub type Condition = missing | loose | bypassed | fitted | tested

// What's touched to try a key: its bare holes, the copper rings beside a bypassed socket, any other
// socket's contacts, or its switch.
pub type Touch = holes | rings | contacts | switch

pub type Stack {
  is_stabilized: Bool,
  diode: Condition = :missing,
  socket: Condition = :missing,
  stabilizer: Condition = :missing,
  switch: Condition = :missing,
}
  // Nothing that's unfitted or untested is ever buried, even in the middle of a repair, except for
  // a diode that came soldered under its socket.
  claim if @socket is not (:missing | :bypassed) { @diode == :tested }
  claim if @socket == :bypassed { @diode is :fitted | :tested }
  claim if @switch != :missing { @diode == :tested and @socket == :tested }
  claim if @switch != :missing and @is_stabilized { @stabilizer == :tested }

  // Only diodes are dropped in ahead of being fixed.
  claim @socket != :loose and @stabilizer != :loose and @switch != :loose
  claim @diode != :bypassed and @stabilizer != :bypassed and @switch != :bypassed

pub fn Stack.new(is_stabilized: Bool, presoldered: Presoldered = Presoldered {}) -> Stack {
  claim result.condition(:diode) == if presoldered.diodes { :fitted } else { :missing }
  claim result.condition(:socket) == if presoldered.sockets { :bypassed } else { :missing }
  claim not result.has(:stabilizer) and not result.has(:switch)

  claim result.takes(:stabilizer) == is_stabilized

  Stack {
    is_stabilized,
    diode: if presoldered.diodes { :fitted } else { :missing },
    socket: if presoldered.sockets { :bypassed } else { :missing },
  }
}

// Whether a finished key has this part.
pub fn Stack.takes(self, part: Part) -> Bool { part != :stabilizer or @is_stabilized }

pub fn Stack.condition(self, part: Part) -> Condition {
  match part {
    :diode => @diode
    :socket => @socket
    :stabilizer => @stabilizer
    :switch => @switch
  }
}

pub fn Stack.has(self, part: Part) -> Bool { @condition(part) != :missing }

// Whether this part is on the board, and a checkpoint doesn't go round it.
pub fn Stack.relies_on(self, part: Part) -> Bool {
  claim result == (@has(part) and not (part == :socket and @socket == :bypassed))

  @condition(part) is not (:missing | :bypassed)
}

// Whether everything that this part would cover is fitted and tested.
pub fn Stack.is_ready_for(self, part: Part) -> Bool {
  claim result == every lower: Part {
    if covers(part, lower) and @takes(lower) { @condition(lower) == :tested }
  }

  Part.all.all(lower => not (covers(part, lower) and @takes(lower)) or @condition(lower) == :tested)
}

// The first thing to take off, in order to reach this part.
pub fn Stack.in_the_way_of(self, part: Part) -> Part? {
  claim (result is none) == every upper: Part { not (covers(upper, part) and @has(upper)) }

  Part.all.last_where(upper => covers(upper, part) and @has(upper))
}

// The outermost part that carries the key's signal, which is the one that a checkpoint tests.
pub fn Stack.outermost(self) -> Part {
  claim result != :stabilizer and (result == :diode or @relies_on(result))
  claim @in_the_way_of(result) is none or @condition(:socket) == :bypassed

  if @has(:switch) { :switch } else if @relies_on(:socket) { :socket } else { :diode }
}

pub fn Stack.touch(self) -> Touch {
  // A key is tried through the very part that it would pass, and never through a bypassed socket.
  claim (result == :switch) == (@outermost() == :switch)
  claim (result == :contacts) == (@outermost() == :socket)
  claim (result == :holes) == not @has(:socket)

  if @has(:switch) { return :switch }
  match @socket {
    :missing => :holes
    :bypassed => :rings
    else => :contacts
  }
}

// Whether the key responded when it was last tried, with its outermost part as it is now.
pub fn Stack.has_passed(self) -> Bool { @condition(@outermost()) == :tested }

// A part can only be changed while it's uncovered, and only be put on over tested parts.
pub fn Stack.set(edit self, part: Part, condition: Condition) {
  proved require @in_the_way_of(part) is none
  proved require condition == :missing or @is_ready_for(part)
  proved require condition != :loose or part == :diode
  proved require condition != :bypassed
  claim every other: Part {
    @condition(other) == if other == part { condition } else { (old self).condition(other) }
  }

  claim @is_stabilized == old @is_stabilized

  match part {
    :diode => @diode = condition
    :socket => @socket = condition
    :stabilizer => @stabilizer = condition
    :switch => @switch = condition
  }
}

// A key that's dead goes back to being untested, even if it passed before.
pub fn Stack.record_test(edit self, responds: Bool) {
  claim @has_passed() == (responds and @has(:diode))

  @set_outermost(if responds { :tested } else { :fitted })
}

// The key has been worked on, so it has to pass again.
pub fn Stack.call_for_retest(edit self) {
  claim @awaits_retest(old self)

  if @has_passed() { @set_outermost(:fitted) }
}

// The key is as it was, except that its outermost part no longer counts as tested.
pub spec fn Stack.awaits_retest(self, before: Stack) -> Bool {
  not @has_passed() and @is_stabilized == before.is_stabilized and every part: Part {
    @condition(part)
      == if part == before.outermost() and before.has_passed() {
        :fitted
      } else {
        before.condition(part)
      }
  }
}

fn Stack.set_outermost(edit self, outcome: Condition) {
  proved require outcome is :fitted | :tested

  if @socket == :bypassed {
    @diode = outcome
  } else if @has(@outermost()) {
    @set(@outermost(), outcome)
  }
}
