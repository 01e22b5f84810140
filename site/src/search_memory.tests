import test_tabs { BrowserTab }
import ./build { Build }
import ./diagnosis { drawn }
import ./helpers { at, built_up_to, end_checkpoint, journal_up_to, row_pin, with_dead }
import ./page_helpers { cards_after, resumed, totals }
import ./presoldered { Presoldered }

// What still counts as tried after a checkpoint, on a board that has had no part taken off.
fn remembered(pattern: Pattern, tried: [Fault]) -> List<Fault> {
  Memory { tried }.after_checkpoint(pattern, Map()).tried
}

// The first fault that's blamed in each round, when no repair ever helps.
fn first_suspects(pattern: Pattern, count: Int) -> List<Fault> {
  var tried = List<Fault>(), firsts = List<Fault>()
  for _ in 0..count {
    tried = remembered(pattern, tried)
    found = diagnosis.diagnose(pattern, tried)
    firsts.push(found[0])
    tried += found
  }

  firsts
}

test "a key that stays dead is searched from the outside in, and then over again" {
  key = at(0, 0)
  expect first_suspects(drawn("x. ..", outermost: :switch), 7) == [
    :joint(:switch, key), :dud(:switch, key), :joint(:socket, key), :dud(:socket, key),
    :joint(:diode, key), :dud(:diode, key), :joint(:switch, key),
  ]
}

test "a row that stays dead gets a wire from its pin, before its keys are blamed" {
  expect first_suspects(drawn("xxx ..."), 3)
    == [row_pin(0), :gap(:row, at(0, 0)), :joint(:diode, at(0, 0))]
}

test "a repair is forgotten once it has worked, so that the same fault can be found again" {
  tried: List<Fault> = [:controller, row_pin(0), row_pin(1), :joint(:diode, at(1, 1))]
  expect remembered(drawn("xxx ..."), tried) == [row_pin(0)]
  expect remembered(drawn("... ..."), tried) == []
}

// Follows the steps, with S dead or not at each checkpoint in turn. Returns the faults repaired.
fn repairs_after(edit build: Build, is_dead: [Bool]) -> List<Fault> {
  var repaired = List<Fault>()
  for dead in is_dead {
    end_checkpoint(
      edit build,
      build.layout.positions().filter(key => not (dead and key == at(1, 1))),
    )
    while build.next() is not (:checkpoint(_) | :finished) {
      if build.next() is :repair(fault) { repaired.push(fault) }
      build.advance()
    }
  }

  repaired
}

test "only the part that a key dies under again has its joint redone" {
  s = at(1, 1)
  var build = built_up_to(:macropad, :switch)
  expect repairs_after(edit build, [true; 5]).last() == :joint(:diode, s)
  (is_dead, redone): (List<Bool>, Part) =
    each(([false, true, true], Part.socket), ([false, false, true, true], Part.switch))
  expect repairs_after(edit build, is_dead) == [:joint(redone, s), :dud(:diode, s)]
}

test "what was cleared is still set aside once the switch is back on" {
  s = at(1, 1)
  var build = with_dead(:switch, [s])
  for _ in 0..2 { build.clear() }
  for _ in 0..2 { build.advance() }
  expect repairs_after(edit build, [false, true, true]) == [:joint(:switch, s), :dud(:socket, s)]
}

test "a socket that came soldered is one of the parts that its key died with" {
  s = at(1, 1)
  presoldered = Presoldered { diodes: true, sockets: true }
  var build = journal_up_to(:macropad, :checkpoint(:diode), presoldered: presoldered).replay().build
  expect repairs_after(edit build, [true, false, true, true, true])
    == [:joint(:diode, s), :joint(:socket, s), :dud(:socket, s), :dud(:diode, s)]
}

test "a search that was carried on starts over once it has run out" {
  s = at(1, 1)
  var build = built_up_to(:macropad, :switch)
  expect repairs_after(edit build, [true; 6]).last() == :dud(:diode, s)
  expect repairs_after(edit build, [false, false, true, true, true])
    == [:joint(:switch, s), :joint(:switch, s), :dud(:switch, s)]
}

// S responded once its switch was off and its socket reflowed, and the switch has gone back on.
fn with_switch_back_on() -> BrowserTab {
  tab = resumed(:macropad, :checkpoint(:switch))
  expect cards_after(tab, ["S"]) == ["Reseat the switch for “S”"]
  expect cards_after(tab, ["S"]) == ["Replace the switch for “S”"]
  expect cards_after(tab, ["S"]) == ["Take off the switch for “S”", "Reflow the socket for “S”"]
  expect cards_after(tab, []) == ["Press in the switch for “S”"]
  tab
}

test "a socket that only fails with a switch in it is replaced, at the cost of one good switch"
    with test_tabs {
  set_time_limit(240s)
  tab = with_switch_back_on()
  expect cards_after(tab, ["S"]) == ["Reseat the switch for “S”"]
  expect cards_after(tab, ["S"]) == ["Take off the switch for “S”", "Replace the socket for “S”"]
  expect cards_after(tab, []) == ["Press in the switch for “S”"]
  expect cards_after(tab, []) == []
  expect totals(tab) == "Finished · 9 keys · 10 checkpoints · 5 repairs"
}

test "a switch that went back on badly only needs reseating" with test_tabs {
  set_time_limit(240s)
  tab = with_switch_back_on()
  expect cards_after(tab, ["S"]) == ["Reseat the switch for “S”"]
  expect cards_after(tab, []) == []
  expect totals(tab) == "Finished · 9 keys · 8 checkpoints · 4 repairs"
}

test "a key that has responded with its switch back on starts a new search if it dies again"
    with test_tabs {
  set_time_limit(240s)
  tab = with_switch_back_on()
  expect cards_after(tab, ["C"]) == ["Reseat the switch for “C”"]
  expect cards_after(tab, ["S"]) == ["Reseat the switch for “S”"]
  expect cards_after(tab, ["S"]) == ["Replace the switch for “S”"]
}

test "a corner key whose socket fails under its switch is asked for both wires again"
    with test_tabs {
  set_time_limit(240s)
  tab = resumed(:macropad, :checkpoint(:switch))
  (reseat, take_off) = ("Reseat the switch for “C”", "Take off the switch for “C”")
  wires: List<Text> = ["Bridge row 3 between “X” and “C”", "Bridge column 3 between “D” and “C”"]
  for card in [reseat, "Replace the switch for “C”"] + wires {
    expect cards_after(tab, ["C"]) == [card]
  }

  expect cards_after(tab, ["C"]) == [take_off, "Reflow the socket for “C”"]
  expect cards_after(tab, []) == ["Press in the switch for “C”"]
  for card in [reseat] + wires { expect cards_after(tab, ["C"]) == [card] }
  expect cards_after(tab, ["C"]) == [take_off, "Replace the socket for “C”"]
  expect cards_after(tab, []) == ["Press in the switch for “C”"]
  expect cards_after(tab, []) == []
  expect totals(tab) == "Finished · 9 keys · 14 checkpoints · 9 repairs"
}
