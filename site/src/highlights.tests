import ./build { Build }

test "the macropad is turned over for each row of diodes, and for the sockets" {
  letters = Build(:macropad).forecast().map(step => side_for(step).title.first_bytes(1))
  expect letters.join("") == "FB" + "BFFF".repeat(3) + "F" + "B".repeat(9) + "F".repeat(11)
}
