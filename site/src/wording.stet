// What the page says about each step and each fault.
import ./causes { Cause }
import ./faults { Fault }
import ./layouts { Layout }
import ./matrix { Axis, Line, Position }
import ./outline { Topic }
import ./parts { Part, Touch }
import ./steps { Step }

pub fn key_name(layout: Layout, at: Position) -> Text { "“{layout.key_at(at).legend}”" }

pub fn line_name(line: Line) -> Text { "{line.axis.name} {Int(line.index) + 1}" }

pub table plural(part: Part) -> Str {
  :diode      => "diodes"
  :socket     => "sockets"
  :stabilizer => "stabilizers"
  :switch     => "switches"
}

pub fn chapter_title(topic: Topic) -> Text {
  match topic {
    :controller => "Controller"
    :parts(part) => plural(part)[..1].upper_ascii() + plural(part)[1..]
    :checkpoint(part) => "Test the {plural(part)}"
    :repairs => "Repairs"
  }
}

pub fn title(layout: Layout, step: Step) -> Text {
  match step {
    :place_controller => "Seat the controller"
    :solder_controller => "Solder the controller's pins"
    :place_diodes(index) => "Drop in the diodes for {line_name(Line { axis: :row, index })}"
    :fit(part, at) => "{fitting_verb(part)} the {part.name} for {key_name(layout, at)}"
    :try_stabilizer(at) => "Try the stabilizer for {key_name(layout, at)}"
    :checkpoint(_) => "Which keys respond?"
    :remove(part, at) => "Take off the {part.name} for {key_name(layout, at)}"
    :repair(fault) => repair_title(layout, fault)
    :finished => "Every key works"
  }
}

table fitting_verb(part: Part) -> Str {
  :diode or :socket => "Solder"
  :stabilizer       => "Clip in"
  :switch           => "Press in"
}

fn repair_title(layout: Layout, fault: Fault) -> Text {
  match fault {
    :controller => "Check the controller's power"
    :pin(line) => "Reflow the pin for {line_name(line)}"
    :gap(axis, at) => "Bridge {line_name(at.line(axis))} {stretch(layout, axis, at)}"
    :joint(:switch, at) => "Reseat the switch for {key_name(layout, at)}"
    :joint(part, at) => "Reflow the {part.name} for {key_name(layout, at)}"
    :dud(part, at) => "Replace the {part.name} for {key_name(layout, at)}"
  }
}

pub fn fault_name(layout: Layout, fault: Fault) -> Text {
  match fault {
    :controller => "No power to the controller"
    :pin(line) => "The controller's pin for {line_name(line)}"
    :gap(axis, at) => "A break in {line_name(at.line(axis))} {stretch(layout, axis, at)}"
    :joint(_, at) | :dud(_, at) => "{flaw(fault)} at {key_name(layout, at)}"
  }
}

pub fn cause_name(layout: Layout, cause: Cause) -> Text {
  if cause.faults is [fault] { return fault_name(layout, fault) }
  "{flaw(cause.faults[0])} at {cause.faults.size} keys"
}

fn flaw(fault: Fault) -> Text {
  match fault {
    :joint(:switch, _) => "A bent switch pin"
    :joint(part, _) => "A bad {part.name} joint"
    :dud(:diode, _) => "A backwards or faulty diode"
    :dud(part, _) => "A faulty {part.name}"
    :controller | :pin(_) | :gap(_, _) => panic("only a key's own part has a flaw")
  }
}

pub fn keys_silenced(layout: Layout, fault: Fault) -> Text {
  layout.keys().count(key => fault.silences(key.at)).with_noun("key", "keys")
}

fn stretch(layout: Layout, axis: Axis, at: Position) -> Text {
  from = layout.key_before(axis, at).map(key => key_name(layout, key.at)) else "its pin"
  "between {from} and {key_name(layout, at)}"
}

// All that a card says to do. `touches` has the ways to try the keys, which a checkpoint explains.
pub fn advice(step: Step, touches: [Touch]) -> Text {
  // Whichever card came before, nobody is told to solder or unsolder on a live board. Only the
  // steps that are named here, which take no iron, needn't say so.
  claim if step is not (:place_controller
      | :place_diodes(_)
      | :try_stabilizer(_)
      | :checkpoint(_)
      | :finished) {
    result.starts_with("Unplug USB.") or result.starts_with("With USB unplugged,")
  }

  match step {
    :place_controller => "Flash its firmware first, to be sure that it works. Then unplug it, and push its pins through the ringed holes with the USB port facing out."
    :solder_controller => "With USB unplugged, tack two opposite corners and check that it lies flat, then do the rest. A good joint is a small, smooth cone."
    :place_diodes(_) => "Point each black band at the square pad. Tape the diodes down, so that they stay put when you turn the board."
    :fit(part, _) => how_to_fit(part)
    :try_stabilizer(_) => "Lift one stem. The other should rise with it, and both should drop by themselves. If they don't, reseat the wire now."
    :checkpoint(_) => "{how_to_try(touches)} Click a key once if it types, and again if it's dead."
    :remove(part, _) => "Unplug USB. The {part.name} is in the way. {how_to_remove(part)} It goes back on once the key responds."
    :repair(fault) => "Unplug USB. {how_to_repair(fault)}"
    :finished => "Press on the keycaps, and go and type something."
  }
}

table how_to_fit(part: Part) -> Str {
  :diode      => "With USB unplugged, solder both legs, then snip them flush, because a switch will sit on these joints."
  :socket     => "With USB unplugged, lay it in the ringed holes, clear of the big middle one. Hold it flat with tweezers, and solder the tab at each end."
  :stabilizer => "With USB unplugged, hook it into the two holes on the wire's side, and press until it clicks into the other two. It can't go in once the switch is there."
  :switch     => "With USB unplugged, check that both pins are straight. Hold the socket from behind, and push the switch in square. It needs no solder."
}

fn how_to_remove(part: Part) -> Text {
  match part {
    :socket => "Melt one tab at a time, and lift it gently."
    :switch => "Pull it straight up."
    :diode | :stabilizer => panic("only a part that covers another comes off")
  }
}

// If the keys aren't all alike, this says which are tried which way.
fn how_to_try(touches: [Touch]) -> Text {
  if touches is [touch] {
    return "Plug in USB, and {with_caution(at_every_key(touch), touch)}"
  }

  ways = touches.map(touch => with_caution(at_some_keys(touch), touch))
  "Plug in USB. {ways.join(" ")}"
}

table at_every_key(touch: Touch) -> Str {
  :holes    => "bridge each key's two switch holes with tweezers."
  :rings    => "bridge each key with tweezers."
  :contacts => "bridge the two contacts of each socket with tweezers."
  :switch   => "press each switch."
}

table at_some_keys(touch: Touch) -> Str {
  :holes    => "On a key with no socket, bridge the two switch holes with tweezers."
  :rings    => "On a key with a socket, bypass that socket."
  :contacts => "On a key with an empty socket, bridge its two contacts with tweezers."
  :switch   => "On a key with a switch, press it."
}

fn with_caution(way: Str, touch: Touch) -> Text {
  match touch {
    :rings =>
      "{way} Touch the copper rings and not the sockets' contacts, which have their own test next."
    :contacts => "{way} Keep the tips off the copper rings, which type even if the socket is loose."
    :holes | :switch => way
  }
}

fn how_to_repair(fault: Fault) -> Text {
  match fault {
    :controller => "Nothing responded at all. Reflow the ringed power pins, then try another cable and check the firmware."
    :pin(line) => "Every key of this {line.axis.name} is dead, and they all go through the ringed pin. Melt its joint, and feed in a little fresh solder."
    :gap(axis, _) => "The {axis.name} is dead from here on. Solder a piece of insulated wire from one ringed hole to the other."
    :joint(:diode, _) =>
      "Melt both joints with a touch of flux, until the solder wets the whole pad."
    :joint(:socket, _) =>
      "Press the socket flat with tweezers, and melt the joint at each of its tabs."
    :joint(:switch, _) =>
      "Pull the switch, straighten any pin that has folded under, and press it back in."
    :joint(:stabilizer, _) => panic("a stabilizer is never blamed")
    :dud(:diode, _) =>
      "Unsolder the diode, drop in a new one with its band at the square pad, and tape that down."
    :dud(part, _) => "Swap the {part.name} for a spare."
  }
}

// How to tell, without soldering, whether this is really the fault. A part's check is also shown
// while that part is covered and another's holes are ringed, so it mustn't rely on the rings.
pub fn check(fault: Fault) -> Text {
  match fault {
    :controller => "Plug in a cable that you know is good. The computer should list a keyboard, and a meter should show 3 to 5 volts between the ringed pins."
    :pin(_) => "Look for a dull or cracked joint. With USB unplugged, a meter should beep between the top of the ringed pin and its pad."
    :gap(_, _) => "With USB unplugged, test between the ringed holes with a meter. If it beeps, the track is whole."
    :joint(:diode, _) => "Look for a dull or cracked joint on either leg. If they're covered, unplug USB: a meter's diode test should read about 0.6 V from the socket's nearer tab to the row's pin."
    :dud(:diode, _) => "Look at the back: its black band should point at the square pad. With USB unplugged, a meter's diode test should conduct toward that pad, and not away from it."
    :joint(:socket, _) => "Look at the socket's two tabs, on the back. Each should lie flat in its solder, and not move when you nudge it."
    :dud(:socket, _) => "Look for a cracked body, or contacts that have spread. With USB unplugged, a meter should beep between each contact and its tab."
    :joint(:switch, _) =>
      "Look into the socket from the back. Both of the switch's pins should show in it."
    :dud(:switch, _) => "With USB unplugged, hold a meter on the socket's two tabs. It should beep while you press the switch."
    :joint(:stabilizer, _) | :dud(:stabilizer, _) => panic("a stabilizer is never blamed")
  }
}

// A whole line can also be dead for a reason that no step mends. A wire across the controller's own
// pins goes round every joint and track, so it tells the two apart. What it types mustn't come to
// this page, where an N or an Enter would press Done.
pub fn controller_check(layout: Layout, step: Step) -> Text? {
  :repair(fault) = step else return none
  line = try fault.line()
  if fault is :gap(axis, at) and layout.key_before(axis, at) is not none { return none }
  crossing: Axis = if line.axis == :row { :column } else { :row }
  "The controller's pin may be dead, or its firmware wrong. To tell, click in a text editor, and plug in USB just long enough to touch a wire from the ringed pin's top to each {crossing.name}'s pin, never a power pin. If nothing types, fix the firmware or replace the controller."
}
