import ./helpers { at }

test "the board is unplugged before a switch is pressed in" {
  expect advice(:fit(:switch, at(0, 0))).starts_with("With USB unplugged")
}

test "a part's replacement doesn't take an earlier repair for granted" {
  expect advice(:repair(:dud(:diode, at(0, 0))))
    == "Unplug USB. Unsolder the diode, drop in a new one with its band at the square pad, and tape that down."
  expect advice(:repair(:dud(:socket, at(0, 0)))) == "Unplug USB. Swap the socket for a spare."
  expect advice(:repair(:dud(:switch, at(0, 0)))) == "Unplug USB. Swap the switch for a spare."
}
