import test_tabs { BrowserTab, css, open_tab }
import ./helpers { at, journal_at_repair, journal_up_to, journal_with_dead }
import ./journal { Journal }
import ./layouts { Layout }
import ./matrix { Position }
import ./page_helpers {
  advice, cards_after, heading, key_counts, likely_causes, mark_dead, opened, repairing, resumed,
  ring_centers, started, steps_done,
}
import ./presoldered { Presoldered }

with test_tabs

test "nothing is blamed, and nothing goes on, until every key is marked" {
  set_time_limit(120s)
  tab = resumed(:macropad, :checkpoint(:diode))
  tab.click("Q, not tried")
  tab.double_click("W, not tried")
  expect key_counts(tab) == ["Checkpoint · 1 working · 1 dead · 7 to try"]
  expect tab.is_disabled("Start repairs") and likely_causes(tab) == []
  tab.click("The rest respond")
  expect likely_causes(tab) == ["A bad diode joint at “W” 1 key"]
  tab.press("f2")
  tab.press_in("W, dead", "enter")
  tab.click("Continue")
  expect heading(tab) == "Solder the socket for “Q”"
}

test "a dead row is traced to its pin, repaired from the back, and tried again" {
  tab = resumed(:macropad, :checkpoint(:diode))
  mark_dead(tab, ["A", "S", "D"])
  expect likely_causes(tab) == ["The controller's pin for row 2 3 keys"]
  expect ring_centers(tab) == ["120,88"] and tab.count(css(".up .cut-off")) == 3
  tab.click("Start repairs")
  expect heading(tab) == "Reflow the pin for row 2"
  expect ring_centers(tab) == ["568,88"]
  tab.click("Done")
  expect key_counts(tab) == ["Checkpoint · 6 working · 0 dead · 3 to try"]
}

test "the far columns of a wide board are traced to their own wiring" {
  set_time_limit(120s)
  tab = resumed(:sixty, :checkpoint(:diode))
  mark_dead(tab, ["Bksp", `\\`, "Enter", "RShift", "RCtrl", "K", ","])
  expect likely_causes(tab) == [
    "A break in column 9 between “I” and “K” 2 keys",
    "The controller's pin for column 14 5 keys",
  ]
  expect tab.count(css(".up .ring")) == 3
  for (x, y) in [(1732, 664), (1780, 856), (456, 208)] {
    expect tab.count(css(".up .ring[cx='{x}'][cy='{y}']")) == 1
  }
}

test "one working key clears its row" {
  tab = resumed(:macropad, :checkpoint(:socket))
  mark_dead(tab, ["A", "S", "D"])
  tab.click("D, dead")
  expect likely_causes(tab)
    == ["A bad socket joint at “A” 1 key", "A bad socket joint at “S” 1 key"]
  expect tab.count(css(".up .cut-off")) == 0
}

test "a column that dies partway is bridged, and the wire stays in the drawing" {
  set_time_limit(120s)
  tab = resumed(:macropad, :checkpoint(:switch))
  mark_dead(tab, ["S", "X"])
  expect likely_causes(tab) == ["A break in column 2 between “W” and “S” 2 keys"]
  tab.click("Start repairs")
  expect heading(tab) == "Bridge column 2 between “W” and “S”"
  expect ring_centers(tab) == ["396,384", "396,576"]
  tab.click("Done")
  tab.click("Flip")
  expect tab.count(css(".up .bridge[d^='M396 384'][d$='396 576']")) == 1
}

test "keys that had passed, and then stop, hold up the finish until they're tried again" {
  set_time_limit(120s)
  tab = resumed(:macropad, :checkpoint(:switch))
  for dead in ["C", "Q W E"] {
    mark_dead(tab, dead.words().list())
    for label in ["Start repairs", "Done"] { tab.click(label) }
  }

  expect to_try(tab) == "Q W E A S D Z X C" and tab.is_disabled("Continue")
  mark_dead(tab, [])
  tab.click("Continue")
  expect heading(tab) == "Every key works"
}

test "a board with no life in it is one fault" {
  tab = resumed(:numpad, :checkpoint(:diode))
  tab.click("The rest are dead")
  expect likely_causes(tab) == ["No power to the controller 17 keys"]
}

test "marks survive a reload, and Undo goes back to correct one" {
  tab = resumed(:macropad, :checkpoint(:diode))
  mark_dead(tab, ["Q"])
  tab.reload()
  tab.click("Start repairs")
  tab.click("Undo")
  expect key_counts(tab) == ["Checkpoint · 8 working · 1 dead · 0 to try"]
}

test "a double click doesn't also tick off the next step" {
  set_time_limit(120s)
  tab = resumed(:macropad, :checkpoint(:diode))
  mark_dead(tab, [])
  tab.double_click("Continue")
  expect heading(tab) == "Solder the socket for “Q”"
  tab.double_click("Done")
  expect heading(tab) == "Solder the socket for “W”"
}

test "marking a key dead by a double click doesn't zoom the board" {
  set_time_limit(120s)
  tab = resumed(:macropad, :checkpoint(:diode))
  before = tab.bounding_box("Q, not tried")
  tab.double_click("S, not tried")
  test_tabs.wait(1s)
  expect tab.is_visible("S, dead")
  expect tab.bounding_box("Q, not tried").width == before.width
}

test "dragging a zoomed board marks nothing" {
  set_time_limit(120s)
  tab = resumed(:macropad, :checkpoint(:diode))
  tab.click("Zoom in")
  test_tabs.wait(1s)
  before = tab.bounding_box("W, not tried")
  tab.drag("S, not tried", "W, not tried")
  expect tab.bounding_box("W, not tried").y < before.y
  expect key_counts(tab) == ["Checkpoint · 0 working · 0 dead · 9 to try"]
}

test "the marked keys and the blamed track are mirrored on the back" {
  tab = resumed(:macropad, :checkpoint(:diode))
  mark_dead(tab, ["A", "S", "D"])
  tab.click("Flip")
  expect tab.attribute(css(".up [aria-label='A, dead'] text"), "x") == "512"
  expect tab.attribute(css(".up [aria-label='A, dead'] rect"), "x") == "422"
  expect tab.count(css(".up .cut-off[points='568,88 568,46 642,46 642,610 468,610']")) == 1
}

test "a socket is tested by its own contacts, and not by the copper that worked without it" {
  part = each(Part.diode, Part.socket)
  tab = resumed(:macropad, :checkpoint(part))
  expect tab.count(css(".close-up .contact")) == if part == :socket { 2 } else { 0 }
  expect tab.has_text(css(".advice"), "off the copper rings") == (part == :socket)
}

// Only this key was dead at a part's checkpoint, and its first repair has just been done.
fn at_retest(layout: Layout, part: Part, key: Position) -> BrowserTab {
  tab = opened(journal_with_dead(layout, part, [key], :repair(:joint(part, key))))
  tab.click("Done")
  tab
}

test "a pin that fails while a diode is reflowed is found" {
  set_time_limit(120s)
  tab = at_retest(:sixty, :diode, at(2, 4))
  tab.click("The rest are dead")
  expect key_counts(tab) == ["Checkpoint · 45 working · 1 dead · 15 to try"]
  for legend in ["4", "R", "V"] { tab.click("{legend}, not tried") }
  tab.click("The rest are dead")
  expect key_counts(tab) == ["Checkpoint · 5 working · 13 dead · 43 to try"]
  expect tab.texts(css(".up .tile-responds")) == ["4", "=", "R", "]", "V"]
  tab.click("The rest respond")
  expect likely_causes(tab) == ["The controller's pin for row 3 13 keys"]
  tab.click("Start repairs")
  expect heading(tab) == "Reflow the pin for row 3"
}

fn to_try(tab: BrowserTab) -> Text { tab.texts(css(".up .tile-untried")).join(" ") }

const why_again =
  "A repair can break the wiring that keys share, so try each dead key's row and column again."

test "a key that its repair brought back is the only one that's asked for" {
  tab = at_retest(:sixty, :diode, at(2, 4))
  expect key_counts(tab) == ["Checkpoint · 60 working · 0 dead · 1 to try"]
  expect not tab.is_visible(why_again)
  for label in ["F, not tried", "Continue"] { tab.click(label) }
  expect heading(tab) == "Solder the socket for “Esc”"
}

test "a key that's still dead has its row and its column tried again" {
  set_time_limit(120s)
  tab = at_retest(:sixty, :diode, at(2, 4))
  tab.click("The rest are dead")
  for _ in 0..2 {
    expect key_counts(tab) == ["Checkpoint · 45 working · 1 dead · 15 to try"]
    expect to_try(tab) == "4 R Caps A S D G H J K L ; ' Enter V"
    expect likely_causes(tab) == []
      and tab.is_disabled("Start repairs")
      and tab.is_visible(why_again)
    tab.reload()
  }

  tab.click("F, dead")
  expect key_counts(tab) == ["Checkpoint · 61 working · 0 dead · 0 to try"]
  tab.click("Undo")
  expect key_counts(tab) == ["Checkpoint · 45 working · 1 dead · 15 to try"]
  tab.click("The rest respond")
  expect likely_causes(tab) == ["A backwards or faulty diode at “F” 1 key"]
    and not tab.is_visible(why_again)
}

test "a retest that follows no repair doesn't speak of one" {
  tab = repairing(:macropad, :diode, ["S"])
  for label in ["It's fine", "It's fine", "The rest are dead"] { tab.click(label) }
  expect tab.texts(css(".again")) == [
    "Handling the board can break the wiring that keys share, so try each dead key's row and column again.",
  ]
}

test "a key that's typed isn't asked for again, though it already showed as working" {
  tab = at_retest(:macropad, :diode, at(1, 1))
  tab.click("Mark keys as they type")
  for key in ["a", "w"] { tab.press(key) }
  tab.click("The rest are dead")
  expect key_counts(tab) == ["Checkpoint · 6 working · 1 dead · 2 to try"] and to_try(tab) == "D X"
}

test "when a dead key responds, only the old marks that it took away come back" {
  tab = at_retest(:macropad, :diode, at(1, 1))
  for label in ["The rest are dead", "Q, responds"] { tab.click(label) }
  expect to_try(tab) == "W E A D Z X"
  tab.click("S, dead")
  expect to_try(tab) == "W E A Z"
  for label in ["Q, dead", "E, responds"] { tab.click(label) }
  expect to_try(tab) == "W D C"
  tab.click("Undo")
  expect to_try(tab) == ""
}

test "a double click on “The rest are dead” leaves the keys that it brings up to be tried" {
  set_time_limit(120s)
  tab = at_retest(:macropad, :diode, at(1, 1))
  tab.double_click("The rest are dead")
  expect key_counts(tab) == ["Checkpoint · 4 working · 1 dead · 4 to try"]
}

test "a socket that's knocked loose while another key's switch is reseated is found" {
  tab = at_retest(:macropad, :switch, at(1, 1))
  expect key_counts(tab) == ["Checkpoint · 0 working · 0 dead · 9 to try"]
  mark_dead(tab, ["E"])
  tab.click("Start repairs")
  expect heading(tab) == "Reseat the switch for “E”"
}

test "old marks stand while a switch is off, and not once it's back" {
  tab = opened(
    journal_with_dead(:macropad, :switch, [at(1, 1)], :repair(:joint(:socket, at(1, 1))))
  )
  tab.click("Done")
  expect key_counts(tab) == ["Checkpoint · 8 working · 0 dead · 1 to try"]
  for label in ["S, not tried", "Continue"] { tab.click(label) }
  expect heading(tab) == "Press in the switch for “S”"
  tab.click("Done")
  expect key_counts(tab) == ["Checkpoint · 0 working · 0 dead · 9 to try"]
    and not tab.is_visible(why_again)
}

test "a mark can be undone when the checkpoint is the first card" {
  tab = started("Macropad", ticks: ["Controller", "Diodes"])
  expect tab.is_disabled("Undo")
  tab.click("Q, not tried")
  tab.click("Undo")
  expect key_counts(tab) == ["Checkpoint · 0 working · 0 dead · 9 to try"]
    and tab.is_disabled("Undo")
}

test "a double click that starts a build marks no key" {
  set_time_limit(120s)
  tab = open_tab("/")
  for box in ["Controller", "Diodes"] { tab.click(box) }
  tab.double_click("Start building")
  expect key_counts(tab) == ["Checkpoint · 0 working · 0 dead · 61 to try"]
}

test "sockets that came soldered are bypassed, and then have a checkpoint of their own" {
  tab = started("Macropad", ticks: ["Controller", "Diodes", "Sockets"])
  expect tab.has_text(css(".advice"), "Touch the copper rings")
  expect tab.texts(css("figcaption")) == ["Touch the copper rings"]
  for label in ["The rest respond", "Continue"] { tab.click(label) }
  expect key_counts(tab) == ["Checkpoint · 0 working · 0 dead · 9 to try"]
  expect not tab.has_text(css(".advice"), "Touch the copper rings")
  expect tab.texts(css("figcaption")) == ["Touch just the contacts"]
  expect tab.is_focused(css("#checkpoint"))
}

test "the diodes' checkpoint says nothing of sockets that aren't there" {
  tab = started("Macropad", ticks: ["Controller", "Diodes"])
  expect not tab.has_text(css(".advice"), "Touch the copper rings")
  expect tab.texts(css("figcaption")) == ["Touch both at once"]
}

test "a socket that's retested along with a diode is tried by its contacts" {
  set_time_limit(120s)
  tab = repairing(:macropad, :socket, ["Q", "S"])
  expect heading(tab) == "Reflow the socket for “Q”"
  for label in ["It's something else", "A bad diode joint at “Q” 1 key", "Done", "Done", "Done"] {
    tab.click(label)
  }

  expect key_counts(tab) == ["Checkpoint · 7 working · 0 dead · 2 to try"]
  expect advice(tab)
    == "Plug in USB. On a key with no socket, bridge the two switch holes with tweezers. On a key with an empty socket, bridge its two contacts with tweezers. Keep the tips off the copper rings, which type even if the socket is loose. Click a key once if it types, and again if it's dead."
  expect tab.texts(css("figcaption")) == ["Touch just the contacts"]
}

test "a retest with three kinds of key says how to try each, and its picture has the first legend" {
  set_time_limit(120s)
  tab = repairing(:macropad, :switch, ["Q", "S"])
  for label in [
    "It's something else", "A bad diode joint at “Q” 1 key", "Done", "Done", "Done",
    "It's something else", "A bad socket joint at “S” 1 key", "Done", "Done",
  ] {
    tab.click(label)
  }

  expect key_counts(tab) == ["Checkpoint · 7 working · 0 dead · 2 to try"]
  expect advice(tab)
    == "Plug in USB. On a key with no socket, bridge the two switch holes with tweezers. On a key with an empty socket, bridge its two contacts with tweezers. Keep the tips off the copper rings, which type even if the socket is loose. On a key with a switch, press it. Click a key once if it types, and again if it's dead."
  expect tab.texts(css(".close-up .legend")) == ["Q"]
  expect tab.texts(css("figcaption")) == ["Touch just the contacts"]
}

test "a retest of a diode that came under its socket has the other sockets bypassed" {
  tab = started("Macropad", ticks: ["Controller", "Diodes", "Sockets"])
  expect cards_after(tab, ["S"]) == ["Take off the socket for “S”", "Reflow the diode for “S”"]
  expect steps_done(tab) == "3 of 16 steps done"
  expect advice(tab)
    == "Plug in USB. On a key with no socket, bridge the two switch holes with tweezers. On a key with a socket, bypass that socket. Touch the copper rings and not the sockets' contacts, which have their own test next. Click a key once if it types, and again if it's dead."
}

test "two checkpoints in a row each name their test, and neither speaks of a switch to press" {
  tab = started("Macropad", ticks: ["Controller", "Diodes", "Sockets"])
  expect tab.has_text(css("#checkpoint"), "Test the diodes")
  expect advice(tab).contains("Touch the copper rings") and not advice(tab).contains("press")
  for label in ["The rest respond", "Continue"] { tab.click(label) }
  expect tab.has_text(css("#checkpoint"), "Test the sockets")
  expect advice(tab).contains("off the copper rings") and not advice(tab).contains("press")
}

// A macropad at a part's checkpoint, or at its retest once each of these parts has been uncovered
// and repaired, at a key of its own.
fn uncovered(presoldered: Presoldered, part: Part, repaired: [Part]) -> Journal {
  if repaired.is_empty() {
    return journal_up_to(:macropad, :checkpoint(part), presoldered: presoldered)
  }

  dead = [at(0, 0), at(1, 1)][..repaired.size]
  var log = journal_at_repair(:macropad, part, dead, presoldered: presoldered)
  for i, key in dead {
    others = log.replay().build.other_causes()
    for cause in others.filter(it => it.faults == [:joint(repaired[i], key)]) {
      log.add(:chose(cause, :joint(part, key)))
    }

    log.add(:did(log.replay().build.forecast().filter(step => step.key() == key)))
  }

  log
}

test "a checkpoint names its test, and says how to try just the kinds of key that there are" {
  set_time_limit(240s)
  (sockets, part, repaired): (Bool, Part, List<Part>) = each(
    (false, Part.diode, []),
    (true, Part.diode, []),
    (true, Part.diode, [Part.diode]),
    (false, Part.socket, []),
    (false, Part.socket, [Part.diode]),
    (false, Part.switch, []),
    (false, Part.switch, [Part.socket]),
    (false, Part.switch, [Part.diode]),
    (false, Part.switch, [Part.socket, Part.diode]),
  )

  log = uncovered(Presoldered { diodes: true, sockets }, part, repaired)
  keys = log.replay().build.stacks.values()
  tab = opened(log)
  said = advice(tab)
  is_bare = keys.any(key => not key.has(:socket))
  is_bypassed = keys.any(key => key.condition(:socket) == :bypassed)
  is_empty = keys.any(key => key.condition(:socket) is :fitted | :tested and not key.has(:switch))
  has_switch = keys.any(key => key.has(:switch))
  expect [is_bare, is_bypassed, is_empty, has_switch].count(it => it) == repaired.size + 1
  expect said.contains("two switch holes") == is_bare
  expect said.contains("Touch the copper rings") == is_bypassed
  expect said.contains("two contacts") == is_empty
  expect said.contains("off the copper rings") == is_empty
  expect said.contains("press") == has_switch
  expect tab.has_text(css("#checkpoint"), tab.texts(css("[aria-current=step] .name"))[0])
}
