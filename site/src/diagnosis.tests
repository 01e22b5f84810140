import random
import ./build { Build }
import ./helpers { at, column_pin, row_pin }
import ./layouts { Layout }

// Reads a picture such as "x.. ...", which has a word for each row and an x for each dead key.
pub fn drawn(picture: Str, outermost: Part = :diode) -> Pattern {
  var pattern = Pattern { keys: [], working: [] }
  for row, word in picture.words().list() {
    for column, mark in word.bytes {
      pattern.keys.push(Probe { at: at(u8(row), u8(column)), outermost })
      if mark == '.' { pattern.working.push(at(u8(row), u8(column))) }
    }
  }

  pattern
}

fn blamed(picture: Str) -> List<Fault> { diagnose(drawn(picture), []) }

expect blamed("... ... ...") == []
expect blamed("xxx xxx xxx") == [:controller]
expect blamed("... xxx ...") == [row_pin(1)]
expect blamed("..x ..x ..x") == [column_pin(2)]
expect blamed("x.. xxx x.x") == [row_pin(1), column_pin(0), :joint(:diode, at(2, 2))]
expect blamed("... .xx ...") == [:gap(:row, at(1, 1))]
expect blamed("... x.. x..") == [:gap(:column, at(1, 0))]

// The last key works, so the row's pin and all of its track are good.
expect blamed("... xx. ...") == [:joint(:diode, at(1, 0)), :joint(:diode, at(1, 1))]

// A gap in the column would explain the upper key too, but its own diode is likelier.
expect blamed("... .x. xxx") == [row_pin(2), :joint(:diode, at(1, 1))]

test "a break is found whatever order the keys are listed in" {
  pattern = drawn("..xxx .....")
  expect diagnose(Pattern { ..pattern, keys: pattern.keys.reversed() }, [])
    == [:gap(:row, at(0, 2))]
}

// Whether this many faults can explain the dead keys, found by trying every fault there is.
fn can_explain(dead: [Position], working: [Position], all: [Position], budget: Int) -> Bool {
  first = dead.first() else return true
  if budget == 0 { return false }
  var faults: List<Fault> = [
    :controller,
    row_pin(first.row),
    column_pin(first.column),
    :joint(:diode, first),
  ]
  for other in all { faults += [:gap(:row, other), :gap(:column, other)] }
  faults.any(
    fault => fault.silences(first)
      and not working.any(key => fault.silences(key))
      and can_explain(dead.filter(key => not fault.silences(key)), working, all, budget - 1)
  )
}

fn expect_fewest(layout: Layout, dead_bits: Int) {
  all = layout.positions()
  var dead = List<Position>(), working = List<Position>()
  for i, key in all {
    if (dead_bits >> i) & 1 == 1 { dead.push(key) } else { working.push(key) }
  }

  found =
    diagnose(Pattern { keys: all.map(key => Probe { at: key, outermost: :diode }), working }, [])
  expect found.is_empty() == dead.is_empty()
  expect found.is_empty() or not can_explain(dead, working, all, found.size - 1)
}

test "no smaller set explains any of the macropad's patterns" {
  for dead_bits in 0..512 { expect_fewest(:macropad, dead_bits) }
}

test "no smaller set explains a pattern on the numpad" (dead_bits: u32) {
  expect_fewest(:numpad, dead_bits)
}

fn survivors(layout: Layout, faults: [Fault]) -> List<Position> {
  layout.positions().filter(key => not faults.any(fault => fault.silences(key)))
}

test "each pin of each layout is found by itself, and so is each break that cuts off several keys" {
  (layout, axis) = (each(Layout.all), each(Axis.all))
  for line in layout.lines(axis) {
    keys = layout.keys_on(line)
    gaps = keys[1..keys.size - 1].map(key => Fault.gap(axis, key.at))
    for fault in gaps + [Fault.pin(line)] {
      expect Build(layout).suspects(survivors(layout, [fault])) == [fault]
    }
  }
}

type Damage = pin(Axis) | gap(Axis) | joint

test "a board with some faults is never said to have more" (damage: [(Damage, u32); 8]) {
  layout = each(Layout.ortho, Layout.sixty)
  var planted = List<Fault>()
  for (kind, seed) in damage {
    // Generated numbers lean small, which would leave out the far rows and columns.
    var rng = random.new(seed)
    key = layout.positions()[rng.below(layout.keys().size)]
    planted.push(match kind {
      :pin(axis) => :pin(key.line(axis))
      :gap(axis) => :gap(axis, key)
      :joint => :joint(:diode, key)
    })

    expect 1 <= Build(layout).suspects(survivors(layout, planted)).size <= planted.size
  }
}
