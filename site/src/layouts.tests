expect Layout.all.map(layout => layout.keys().size) == [9, 17, 47, 61]
expect Layout.all.map(layout => layout.lines(:row).size) == [3, 5, 4, 5]
expect Layout.all.map(layout => layout.lines(:column).size) == [3, 4, 12, 14]
expect Layout.all.map(layout => layout.keys().count(key => key.needs_stabilizer())) == [0, 3, 1, 5]

test "no two keys share a position, a legend or a code" {
  keys = each(Layout.all).keys()
  expect Set.of(keys.map(key => key.at)).size == keys.size
  expect Set.of(keys.map(key => key.legend)).size == keys.size
  expect Set.of(keys.map(key => key.code)).size == keys.size
}

test "keys are listed in the order that their tracks reach them" {
  positions = each(Layout.all).positions()
  expect positions == positions.sorted_by(at => (at.row, at.column))
}

test "every row of the 60% is fifteen keys wide" {
  for line in Layout.sixty.lines(:row) {
    expect Layout.sixty.keys_on(line).sum(key => key.width) == 60
  }
}
