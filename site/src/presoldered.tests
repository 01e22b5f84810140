import ./build { Build }
import ./faults { Fault }
import ./helpers { at, journal_up_to }
import ./journal { Journal }
import ./layouts { Layout }

test "the plan is a bare kit's, less the steps that place and solder what came soldered" (
  presoldered: Presoldered,
) {
  layout = each(Layout.all)
  kept = Build(layout).forecast().filter(step => match step {
    :place_controller | :solder_controller => not presoldered.controller
    :place_diodes(_) | :fit(:diode, _) => not presoldered.diodes
    :fit(:socket, _) => not presoldered.sockets
    else => true
  })

  expect Build(layout, presoldered: presoldered).forecast() == kept
}

const everything = Presoldered { controller: true, diodes: true, sockets: true }

// A macropad that came fully soldered, on which just S was dead at this part's checkpoint.
fn with_s_dead(part: Part) -> Journal {
  var log = journal_up_to(:macropad, :checkpoint(part), presoldered: everything)
  log.entries += [
    :marked(Layout.macropad.positions(), :responds),
    :marked([at(1, 1)], :dead),
    :ended_checkpoint,
  ]

  log
}

test "a diode that came under its socket is uncovered, and only that socket is fitted again" {
  s = at(1, 1)
  build = with_s_dead(:diode).replay().build
  expect build.forecast()[..6] == [
    :remove(:socket, s), :repair(:joint(:diode, s)), :checkpoint(:diode),
    :fit(:socket, s), :checkpoint(:socket), :fit(:switch, at(0, 0)),
  ]

  expect build.other_causes().map(cause => cause.faults) == [[Fault.dud(:diode, s)]]
}

test "the diodes' retest keeps its old marks, but passes no socket" {
  s = at(1, 1)
  var log = with_s_dead(:diode)
  for fault in [Fault.joint(:diode, s), Fault.dud(:diode, s)] { log.add(:cleared(fault)) }
  expect log.replay().marks().keys(:untried) == [s]
  log.add(:marked([s], :responds))
  log.add(:ended_checkpoint)
  expect log.replay().build.next() == :checkpoint(:socket)
  expect log.replay().marks().keys(:untried).size == 9
}

test "a socket that came soldered is blamed at its own checkpoint" {
  expect with_s_dead(:socket).replay().build.forecast()[..3]
    == [:repair(:joint(:socket, at(1, 1))), :checkpoint(:socket), :fit(:switch, at(0, 0))]
}

test "a saved build can't have sockets without diodes" {
  expect json.try_decode<Presoldered>(`{"diodes":true,"sockets":true}`) is not none
  expect json.try_decode<Presoldered>(`{"sockets":true}`) is none
}
