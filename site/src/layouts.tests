expect Layout.all.map(layout => layout.keys().size) == [9, 17, 47, 61]
expect Layout.all.map(layout => layout.lines(:row).size) == [3, 5, 4, 5]
expect Layout.all.map(layout => layout.lines(:column).size) == [3, 4, 12, 14]
expect Layout.all.map(layout => layout.keys().count(key => key.needs_stabilizer())) == [0, 3, 1, 5]

test "each key that's at least two wide or tall has a stabilizer" {
  stabilized = Layout.all.map(layout => layout.keys().filter(key => key.needs_stabilizer()))
  expect stabilized.map(keys => keys.map(key => key.legend).join(" "))
    == ["", "+ Enter 0", "Space", "Bksp Enter Shift RShift Space"]
}

test "no two keys share a position, a legend or a code" {
  keys = each(Layout.all).keys()
  expect Set.of(keys.map(key => key.at)).size == keys.size
  expect Set.of(keys.map(key => key.legend)).size == keys.size
  expect Set.of(keys.map(key => key.code)).size == keys.size
}

test "keys are listed in the order that their tracks reach them" {
  positions = each(Layout.all).positions()
  expect positions == positions.sorted_by(at => (at.row, at.column))
}

test "every row of the 60% is fifteen keys wide" {
  for line in Layout.sixty.lines(:row) {
    expect Layout.sixty.keys_on(line).sum(key => key.width) == 60
  }
}

fn codes(layout: Layout, legends: Str) -> Text {
  legends.words()
    .list()
    .filter_map(legend => layout.keys().first_where(key => key.legend == legend)?.code)
    .join(" ")
}

// These are from the UI Events standard. All the other keys are typed in controls.tests.
test "the keys that a page test can't press have the codes that browsers give them" {
  expect codes(:sixty, "Caps RShift RAlt RMeta RCtrl")
    == "CapsLock ShiftRight AltRight MetaRight ControlRight"
  expect codes(:numpad, "/ * - +") == "NumpadDivide NumpadMultiply NumpadSubtract NumpadAdd"
  expect codes(:numpad, "Num . Enter") == "NumLock NumpadDecimal NumpadEnter"
  for digit in 0..=9 { expect codes(:numpad, "{digit}") == "Numpad{digit}" }
}
