import ./build { Build }
import ./layouts { Layout }

test "the plan is a bare kit's, less the steps that place and solder what came soldered" (
  presoldered: Presoldered,
) {
  layout = each(Layout.all)
  kept = Build(layout).forecast().filter(step => match step {
    :place_controller | :solder_controller => not presoldered.controller
    :place_diodes(_) | :fit(:diode, _) => not presoldered.diodes
    else => true
  })

  expect Build(layout, presoldered: presoldered).forecast() == kept
}
