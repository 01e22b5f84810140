import test_tabs { BrowserTab, css }
import ./helpers { at, column_pin, journal_with_dead }
import ./layouts { Layout }
import ./page_helpers { heading, opened, resumed, ring_centers }

with test_tabs

// The macropad's and the numpad's boards.
const narrow = 688
const wide = 880

// The page opens on this side, and on both sides it rings just these holes, which it has drawn.
// They're given as they look from the front.
fn expect_rings(tab: BrowserTab, side: Side, board_width: Int, holes: [(Int, Int)]) {
  for shown in [side, side.other()] {
    spots = holes.map(((x, y)) => (if shown == :front { x } else { board_width - x }, y))
    expect tab.texts(css(".up .stamp")) == [shown.title]
    expect tab.attribute(css(".up .substrate"), "width") == "{board_width}"
    expect ring_centers(tab) == spots.map(((x, y)) => "{x},{y}")
    expect ring_centers(tab, layer: "halo") == ring_centers(tab)
    for (x, y) in spots { expect tab.count(css(".up .hole[cx='{x}'][cy='{y}']")) == 1 }

    tab.click("Flip")
  }
}

test "each step of a search through one key's parts has its own words, side and holes" {
  key = at(0, 0)
  (switch_holes, diode_holes) = ([(138, 335), (201, 309)], [(220, 342), (220, 418)])
  (step, title, side, holes) = each(
    (Step.repair(:joint(:switch, key)), "Reseat the switch", Side.front, switch_holes),
    (Step.repair(:dud(:switch, key)), "Replace the switch", Side.front, switch_holes),
    (Step.remove(:switch, key), "Take off the switch", Side.front, switch_holes),
    (Step.repair(:joint(:socket, key)), "Reflow the socket", Side.back, switch_holes),
    (Step.repair(:dud(:socket, key)), "Replace the socket", Side.back, switch_holes),
    (Step.remove(:socket, key), "Take off the socket", Side.back, switch_holes),
    (Step.repair(:joint(:diode, key)), "Reflow the diode", Side.front, diode_holes),
    (Step.repair(:dud(:diode, key)), "Replace the diode", Side.back, diode_holes),
  )

  tab = opened(journal_with_dead(:macropad, :switch, [key], step))
  expect heading(tab) == "{title} for “Q”"
  expect tab.texts(css(".panel .eyebrow")) == ["Repair · On the {side.name} · row 1, column 1"]
  expect_rings(tab, side, narrow, holes)
}

test "a stabilizer's four holes are ringed while it's clipped in, and while it's tried" {
  (key, legend, holes) = each(
    (at(1, 3), "+", [(696, 536), (782, 536), (696, 776), (782, 776)]),
    (at(4, 0), "0", [(152, 1080), (152, 1166), (392, 1080), (392, 1166)]),
  )

  (step, verb) = each((Step.fit(:stabilizer, key), "Clip in"), (Step.try_stabilizer(key), "Try"))
  tab = resumed(:numpad, step)
  expect heading(tab) == "{verb} the stabilizer for “{legend}”"
  expect_rings(tab, :front, wide, holes)
}

test "the power pins are the last two in the controller's top row" {
  tab = opened(
    journal_with_dead(:macropad, :diode, Layout.macropad.positions(), :repair(:controller))
  )
  expect heading(tab) == "Check the controller's power"
  expect_rings(tab, :back, narrow, [(372, 88), (400, 88)])
}

test "a column that stays dead has its pin reflowed, and then a wire run from that pin" {
  (fault, title, holes): (Fault, Str, List<(Int, Int)>) = each(
    (column_pin(2), "Reflow the pin for column 3", [(148, 208)]),
    (
      Fault.gap(:column, at(0, 2)),
      "Bridge column 3 between its pin and “E”",
      [(148, 208), (484, 384)],
    ),
  )

  tab = opened(journal_with_dead(:macropad, :diode, [at(0, 2), at(1, 2), at(2, 2)], :repair(fault)))
  expect heading(tab) == title
  expect_rings(tab, :back, narrow, holes)
}

test "all of the controller's pins are ringed while it's seated and soldered" {
  (step, side) = each((Step.place_controller, Side.front), (Step.solder_controller, Side.back))
  pins = [88, 208].flat_map(y => List.filled_by(12, slot => (92 + 28 * slot, y)))
  expect_rings(resumed(:macropad, step), side, narrow, pins)
}

test "a diode's square pad has a square ring, which leaves the pad in view" {
  key = at(0, 0)
  (step, diodes) = each(
    (Step.place_diodes(0), 3),
    (Step.fit(:diode, key), 1),
    (Step.repair(:joint(:diode, key)), 1),
    (Step.repair(:dud(:diode, key)), 1),
  )

  tab = if step.is_repair() {
    opened(journal_with_dead(:macropad, :diode, [key], step))
  } else {
    resumed(:macropad, step)
  }

  for _ in Side.all {
    expect tab.count(css(".up .square-pad[y='{418 - 11}'][height='22']")) == 3
    expect tab.count(css(".up rect.ring[y='{418 - 18}'][height='36']")) == diodes
    expect tab.count(css(".up circle.ring[cy='342']")) == diodes
    expect tab.count(css(".up .ring")) == 2 * diodes
    tab.click("Flip")
  }
}
