test "a wide key's switch waits until its diode, socket and stabilizer are each tested" {
  var stack = Stack(true)
  for part in [Part.diode, Part.socket, Part.stabilizer] {
    stack.set(part, :fitted)
    expect not stack.is_ready_for(:switch)
    stack.set(part, :tested)
  }

  expect stack.is_ready_for(:switch)
}

test "parts come off from the outside in" {
  var stack = Stack(false)
  for part in [Part.diode, Part.socket, Part.switch] { stack.set(part, :tested) }
  expect stack.in_the_way_of(:diode) == :switch
  stack.set(:switch, :missing)
  expect stack.in_the_way_of(:diode) == :socket
  stack.set(:socket, :missing)
  expect stack.in_the_way_of(:diode) is none
}
