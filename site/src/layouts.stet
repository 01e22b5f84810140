// The kits that can be built: where each key sits, what it types, and how it's wired.
import json { Json }
import ./matrix { Axis, Line, Position }

pub table Layout | title: Str    | summary: Str {
  macropad       | "Macropad"    | "A first project"
  numpad         | "Numpad"      | "Tall and wide keys"
  ortho          | "Ortho 40%"   | "A tidy grid"
  sixty          | "Classic 60%" | "Staggered rows"
}

pub Layout is Json

// Lengths are in quarters of a plain key. `code` is the browser's name for what the key sends.
pub data Key { at: Position, legend: Text, code: Text, left: Int, width: Int, height: Int }

pub fn Key.needs_stabilizer(self) -> Bool { @width >= 8 or @height >= 8 }
pub fn Key.is_tall(self) -> Bool { @height > @width }

// The keys, in reading order.
pub fn Layout.keys(self) -> [Key] {
  claim can_be_wired(result)

  prove all_can_be_wired
  match self {
    :macropad => macropad_keys
    :numpad => numpad_keys
    :ortho => ortho_keys
    :sixty => sixty_keys
  }
}

// No two keys share a position, and the rows leave two of the controller's twelve pins for power.
pub fn can_be_wired(keys: [Key]) -> Bool {
  keys.all(key => key.at.row < 10 and keys.all(other => other.at != key.at or other == key))
}

// The compiler works this out, since the lists are too long for a proof to read.
const all_can_be_wired: Bool = can_be_wired(macropad_keys)
  and can_be_wired(numpad_keys)
  and can_be_wired(ortho_keys)
  and can_be_wired(sixty_keys)

pub fn Layout.positions(self) -> List<Position> { @keys().map(key => key.at) }

pub fn Layout.width(self) -> Int { @keys().filter(key => key.at.row == 0).sum(key => key.width) }

pub fn Layout.key_at(self, at: Position) -> Key {
  @keys().first_where(key => key.at == at) else panic("this layout has no key there")
}

// The keys of a row or a column, starting with the one nearest to the controller.
pub fn Layout.keys_on(self, line: Line) -> List<Key> { @keys().filter(key => line.has(key.at)) }

// The key that a row's or a column's track comes from, unless it comes straight from the
// controller.
pub fn Layout.key_before(self, axis: Axis, at: Position) -> Key? {
  @keys().last_where(key => at.line(axis).has(key.at) and key.at.along(axis) < at.along(axis))
}

pub fn Layout.lines(self, axis: Axis) -> List<Line> { matrix.lines_through(@positions(), axis) }

// A key as it's listed below. It's wired to the column after its neighbor's, unless it names one.
data Cap { legend: Text, code: Text, width: Int, height: Int, column: u8? }

fn cap(legend: Str, code: Str, width: Int = 4, height: Int = 4, column: u8? = none) -> List<Cap> {
  [Cap { legend, code, width, height, column }]
}

// A plain key for each character.
fn run(characters: Str) -> List<Cap> {
  characters.bytes.flat_map(byte => cap("{Char(byte)}", code_of(Char(byte))))
}

fn numpad_run(digits: Str) -> List<Cap> {
  digits.bytes.flat_map(byte => cap("{Char(byte)}", "Numpad{Char(byte)}"))
}

fn code_of(character: Char) -> Text {
  match character {
    '0'..='9' => "Digit{character}"
    '-' => "Minus"
    '=' => "Equal"
    '[' => "BracketLeft"
    ']' => "BracketRight"
    '\\' => "Backslash"
    ';' => "Semicolon"
    '\'' => "Quote"
    ',' => "Comma"
    '.' => "Period"
    '/' => "Slash"
    else => "Key{character}"
  }
}

fn lay_row(row: u8, groups: [List<Cap>]) -> List<Key> {
  var keys = List<Key>(), left = 0
  var next_column: u8 = 0
  for group in groups {
    for Cap { legend, code, width, height, column } in group {
      at = Position { row, column: column else next_column }
      keys.push(Key { at, legend, code, left, width, height })
      left += width
      next_column = at.column + 1
    }
  }

  keys
}

const macropad_keys: List<Key> =
  lay_row(0, [run("QWE")]) + lay_row(1, [run("ASD")]) + lay_row(2, [run("ZXC")])

const numpad_keys: List<Key> = lay_row(0, [
  cap("Num", "NumLock"), cap("/", "NumpadDivide"), cap("*", "NumpadMultiply"),
  cap("-", "NumpadSubtract"),
])
  + lay_row(1, [numpad_run("789"), cap("+", "NumpadAdd", height: 8)])
  + lay_row(2, [numpad_run("456")])
  + lay_row(3, [numpad_run("123"), cap("Enter", "NumpadEnter", height: 8)])
  + lay_row(4, [cap("0", "Numpad0", width: 8), cap(".", "NumpadDecimal", column: 2)])

const ortho_keys: List<Key> = lay_row(0, [
  cap("Tab", "Tab"), run("QWERTYUIOP"), cap("Bksp", "Backspace"),
])
  + lay_row(1, [cap("Esc", "Escape"), run("ASDFGHJKL;'")])
  + lay_row(2, [cap("Shift", "ShiftLeft"), run("ZXCVBNM,./"), cap("Enter", "Enter")])
  + lay_row(3, [
    cap("Ctrl", "ControlLeft"),
    cap("Meta", "MetaLeft"),
    cap("Alt", "AltLeft"),
    run("-="),
    cap("Space", "Space", width: 8),
    cap("\\", "Backslash", column: 7),
    cap("←", "ArrowLeft"),
    cap("↓", "ArrowDown"),
    cap("↑", "ArrowUp"),
    cap("→", "ArrowRight"),
  ])

const sixty_keys: List<Key> = lay_row(0, [
  cap("Esc", "Escape"),
  run("1234567890-="),
  cap("Bksp", "Backspace", width: 8),
])
  + lay_row(1, [cap("Tab", "Tab", width: 6), run("QWERTYUIOP[]"), cap("\\", "Backslash", width: 6)])
  + lay_row(2, [
    cap("Caps", "CapsLock", width: 7),
    run("ASDFGHJKL;'"),
    cap("Enter", "Enter", width: 9, column: 13),
  ])
  + lay_row(3, [
    cap("Shift", "ShiftLeft", width: 9),
    run("ZXCVBNM,./"),
    cap("RShift", "ShiftRight", width: 11, column: 13),
  ])
  + lay_row(4, [
    cap("Ctrl", "ControlLeft", width: 5),
    cap("Meta", "MetaLeft", width: 5),
    cap("Alt", "AltLeft", width: 5),
    cap("Space", "Space", width: 25, column: 5),
    cap("RAlt", "AltRight", width: 5, column: 9),
    cap("RMeta", "MetaRight", width: 5),
    cap("Menu", "ContextMenu", width: 5),
    cap("RCtrl", "ControlRight", width: 5, column: 13),
  ])
