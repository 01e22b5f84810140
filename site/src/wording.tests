import ./helpers { at }

test "the board is unplugged before a switch is pressed in" {
  expect advice(:fit(:switch, at(0, 0))).starts_with("With USB unplugged")
}
