import test_tabs { css }
import ./helpers { at, end_checkpoint, row_pin, with_dead }
import ./page_helpers {
  heading, key_counts, likely_causes, mark_dead, repairing, resumed, steps_done, totals, turn_over,
}
import ./parts { Part }

test "clearing a suspect chooses all the repairs again, as if its repair had failed" {
  (s, x) = (at(1, 1), at(2, 1))
  var build = with_dead(:diode, [s, x])
  expect build.search.repairs == [:gap(:column, s)]
  build.clear()
  expect build.search.repairs == [:joint(:diode, s), :joint(:diode, x)]
  build.clear()
  expect build.search.repairs == [:dud(:diode, s), :joint(:diode, x)]
}

test "once one dead key has no suspect left, clearing leaves the other repairs as they are" {
  (q, s) = (at(0, 0), at(1, 1))
  var build = with_dead(:diode, [q, s])
  for _ in 0..2 { build.clear() }
  expect build.search.repairs == [:joint(:diode, s)]
  build.clear()
  expect build.next() == :checkpoint(:diode)
}

test "a part that came off for a suspect that's then cleared stays off until its key is tried" {
  s = at(1, 1)
  (cleared, removed, waiting) = each((2, 1, Part.socket), (4, 1, Part.socket), (4, 2, Part.diode))
  var build = with_dead(:switch, [s])
  for _ in 0..cleared { build.clear() }
  for _ in 0..removed { build.advance() }
  build.clear()
  expect build.next() == :checkpoint(waiting) and not build.passed().has(s)
}

test "a choice drops the repairs whose keys it would all silence, and keeps the others" {
  (a, s, d, c) = (at(1, 0), at(1, 1), at(1, 2), at(2, 2))
  var build = with_dead(:diode, [a, s, d, c])
  for _ in 0..3 { build.clear() }
  expect build.search.repairs == [a, s, d, c].map(key => Fault.joint(:diode, key))
  expect build.choose(Cause { faults: [row_pin(1)] })
  expect build.search.repairs == [row_pin(1), :joint(:diode, c)]
}

test "after a choice, clearing a suspect drops just its own repair" {
  var build = with_dead(:diode, [at(1, 0), at(1, 1), at(1, 2)])
  duds = [at(1, 0), at(1, 1), at(1, 2)].map(key => Fault.dud(:diode, key))
  expect build.choose(Cause { faults: duds })
  build.clear()
  expect build.search.repairs == duds[1..]
}

test "whatever covers a chosen part comes off first, a key at a time" {
  (s, x) = (at(1, 1), at(2, 1))
  var build = with_dead(:switch, [s, x])
  expect build.choose(Cause { faults: [:joint(:diode, s), :joint(:diode, x)] })
  expect build.forecast()[..7] == [
    :remove(:switch, s), :remove(:socket, s), :repair(:joint(:diode, s)),
    :remove(:switch, x), :remove(:socket, x), :repair(:joint(:diode, x)),
    :checkpoint(:diode),
  ]
}

test "a switch that's off stays off until its key is tried, though the wiring is then chosen" {
  c = at(2, 2)
  var build = with_dead(:switch, [c])
  expect build.choose(Cause { faults: [:joint(:socket, c)] })
  build.advance()
  expect build.choose(Cause { faults: [:gap(:row, c)] })
  expect build.forecast()[..3] == [:repair(:gap(:row, c)), :checkpoint(:socket), :fit(:switch, c)]
}

test "a suspect that's passed over comes up again, even one that was cleared before it was chosen" {
  s = at(1, 1)
  var build = with_dead(:socket, [s])
  build.clear()
  for fault in [Fault.joint(:socket, s), Fault.dud(:socket, s)] {
    expect build.choose(Cause { faults: [fault] })
  }

  build.advance()
  end_checkpoint(edit build, build.working)
  expect build.search.repairs == [:joint(:socket, s)]
}

test "a key is left out of every part's causes once any part of its own has been repaired" {
  var build = with_dead(:switch, [at(0, 0), at(1, 0), at(1, 1), at(1, 2), at(2, 0)])
  expect build.choose(build.other_causes()[1]) and build.suspect() == :joint(:switch, at(1, 0))
  for _ in 0..3 { build.advance() }
  expect build.suspect() == helpers.column_pin(0)
  expect build.other_causes().last()?.faults
    == [Fault.dud(:diode, at(0, 0)), :dud(:diode, at(2, 0))]
}

test "when a repair doesn't help, the switch comes off for a look at the socket" with test_tabs {
  set_time_limit(120s)
  tab = resumed(:macropad, :checkpoint(:switch))
  for title in ["Reseat the switch", "Replace the switch", "Take off the switch"] {
    mark_dead(tab, ["S"])
    tab.click("Start repairs")
    expect heading(tab) == "{title} for “S”"
    tab.click("Done")
  }

  expect heading(tab) == "Reflow the socket for “S”"
  tab.click("Done")
  mark_dead(tab, [])
  tab.click("Continue")
  expect heading(tab) == "Press in the switch for “S”"
}

test "a good track gets no wire, and two bent pins are found without another test" with test_tabs {
  set_time_limit(120s)
  tab = repairing(:sixty, :switch, ["D", "C"])
  expect heading(tab) == "Bridge column 4 between “E” and “D”"
  expect tab.has_text(css(".check"), "test between the ringed holes with a meter")
  tab.click("It's fine")
  expect heading(tab) == "Reseat the switch for “D”" and tab.is_visible(turn_over)
  tab.click("Done")
  expect heading(tab) == "Reseat the switch for “C”" and not tab.is_visible(turn_over)
  tab.click("Done")
  expect key_counts(tab) == ["Checkpoint · 0 working · 0 dead · 61 to try"]
  for label in ["The rest respond", "Continue"] { tab.click(label) }
  expect totals(tab) == "Finished · 61 keys · 4 checkpoints · 2 repairs"
  expect steps_done(tab) == "206 of 206 steps done" and tab.count(css(".bridge")) == 0
}

test "a suspect that's cleared after some work waits for the retest, and isn't asked for again"
    with test_tabs {
  set_time_limit(120s)
  tab = repairing(:macropad, :diode, ["Q", "S"])
  for label in ["Done", "It's fine"] { tab.click(label) }
  expect key_counts(tab) == ["Checkpoint · 7 working · 0 dead · 2 to try"]
  mark_dead(tab, ["S"])
  expect likely_causes(tab) == ["A backwards or faulty diode at “S” 1 key"]
  tab.click("Start repairs")
  expect heading(tab) == "Replace the diode for “S”"
  expect not tab.texts(css(".panel")).join("").lower_ascii().contains("reflow")
}

test "a clearing outlasts a reload, can be undone, and ends in a retest if no suspect is left"
    with test_tabs {
  set_time_limit(120s)
  tab = repairing(:macropad, :diode, ["S"])
  tab.double_click("It's fine")
  expect heading(tab) == "Replace the diode for “S”"
  tab.reload()
  expect heading(tab) == "Replace the diode for “S”"
  tab.click("Undo")
  expect heading(tab) == "Reflow the diode for “S”"
  for _ in 0..2 { tab.click("It's fine") }
  expect key_counts(tab) == ["Checkpoint · 8 working · 0 dead · 1 to try"]
    and tab.is_visible(turn_over)
  expect steps_done(tab) == "15 of 36 steps done"
  expect tab.texts(css(".chapter.done .name")).last() == "Test the diodes"
  expect tab.texts(css("[aria-current=step] .name")) == ["Test the diodes"]
  mark_dead(tab, ["S"])
  tab.click("Start repairs")
  expect heading(tab) == "Reflow the diode for “S”"
}

test "a wide key's diode is reached and retested a layer at a time, and its stabilizer stays on"
    with test_tabs {
  set_time_limit(120s)
  tab = repairing(:numpad, :switch, ["+"])
  for label in ["It's something else", "A bad diode joint at “+” 1 key"] { tab.click(label) }
  layers: List<(List<Text>, Text, Int)> = [
    (["Take off the switch", "Take off the socket", "Reflow the diode"], "Test the diodes", 1),
    (["Solder the socket"], "Test the sockets", 1),
    (["Press in the switch"], "Test the switches", 17),
  ]

  for (work, test_name, to_try) in layers {
    for title in work {
      expect heading(tab) == "{title} for “+”"
      tab.click("Done")
    }

    expect tab.texts(css("#test-name")) == [test_name]
    expect key_counts(tab) == ["Checkpoint · {17 - to_try} working · 0 dead · {to_try} to try"]
    for label in ["The rest respond", "Continue"] { tab.click(label) }
  }

  expect totals(tab) == "Finished · 17 keys · 6 checkpoints · 1 repair"
  expect steps_done(tab) == "75 of 75 steps done"
}
