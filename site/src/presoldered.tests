import ./build { Build }
import ./faults { Fault }
import ./helpers { at, journal_at_repair }
import ./layouts { Layout }

test "the plan is a bare kit's, less the steps that place and solder what came soldered" (
  presoldered: Presoldered,
) {
  layout = each(Layout.all)
  kept = Build(layout).forecast().filter(step => match step {
    :place_controller | :solder_controller => not presoldered.controller
    :place_diodes(_) | :fit(:diode, _) => not presoldered.diodes
    :fit(:socket, _) => not presoldered.sockets
    else => true
  })

  expect Build(layout, presoldered: presoldered).forecast() == kept
}

const everything = Presoldered { controller: true, diodes: true, sockets: true }

test "a diode that came under its socket is uncovered, and only that socket is fitted again" {
  s = at(1, 1)
  build = journal_at_repair(:macropad, :diode, [s], presoldered: everything).replay().build
  expect build.forecast()[..6] == [
    :remove(:socket, s), :repair(:joint(:diode, s)), :checkpoint(:diode),
    :fit(:socket, s), :checkpoint(:socket), :fit(:switch, at(0, 0)),
  ]

  expect build.other_causes().map(cause => cause.faults) == [[Fault.dud(:diode, s)]]
}

test "the diodes' retest keeps its old marks, but passes no socket" {
  s = at(1, 1)
  var log = journal_at_repair(:macropad, :diode, [s], presoldered: everything)
  for fault in [Fault.joint(:diode, s), Fault.dud(:diode, s)] { log.add(:cleared(fault)) }
  expect log.replay().marks().keys(:untried) == [s]
  log.add(:marked([s], :responds))
  log.add(:ended_checkpoint)
  expect log.replay().build.next() == :checkpoint(:socket)
  expect log.replay().marks().keys(:untried).size == 9
}

test "a socket that came soldered is blamed at its own checkpoint" {
  s = at(1, 1)
  build = journal_at_repair(:macropad, :socket, [s], presoldered: everything).replay().build
  expect build.forecast()[..3]
    == [:repair(:joint(:socket, s)), :checkpoint(:socket), :fit(:switch, at(0, 0))]
}

test "a saved build can't have sockets without diodes" {
  expect json.try_decode<Presoldered>(`{"diodes":true,"sockets":true}`) is not none
  expect json.try_decode<Presoldered>(`{"sockets":true}`) is none
}
