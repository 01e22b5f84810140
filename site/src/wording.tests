import ./helpers { at }

test "the board is unplugged before a switch is pressed in" {
  expect advice(:fit(:switch, at(0, 0)), []).starts_with("With USB unplugged")
}

test "a part's replacement doesn't take an earlier repair for granted" {
  expect advice(:repair(:dud(:diode, at(0, 0))), [])
    == "Unplug USB. Unsolder the diode, drop in a new one with its band at the square pad, and tape that down."
  expect advice(:repair(:dud(:socket, at(0, 0))), []) == "Unplug USB. Swap the socket for a spare."
  expect advice(:repair(:dud(:switch, at(0, 0))), []) == "Unplug USB. Swap the switch for a spare."
}

test "a checkpoint's advice is whole, from plugging in to marking the keys" {
  expect advice(:checkpoint(:socket), [Touch.contacts])
    == "Plug in USB, and bridge the two contacts of each socket with tweezers. Keep the tips off the copper rings, which type even if the socket is loose. Click a key once if it types, and again if it's dead."
  expect advice(:checkpoint(:switch), [Touch.switch])
    == "Plug in USB, and press each switch. Click a key once if it types, and again if it's dead."
}
