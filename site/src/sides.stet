// The two sides of a board, and where a point of it appears from each.

pub table Side | title: Str {
  front        | "Front"
  back         | "Back"
}

pub fn Side.other(self) -> Side {
  if self == :front { :back } else { :front }
}

// A place on the board itself, in tenths of a millimeter from its USB edge and from its top edge.
pub data Point { from_usb: Int, from_top: Int }

pub fn Point.moved(self, across: Int, down: Int) -> Point {
  Point { from_usb: @from_usb + across, from_top: @from_top + down }
}

// A place in the drawing. It's a separate type, so that a Point isn't drawn without choosing a
// side.
pub data Spot { x: Int, y: Int }

// A rectangle in the drawing.
pub data Area { x: Int, y: Int, width: Int, height: Int }

// The board turns over like the page of a book, which takes its USB edge from the left to the
// right.
pub fn Point.seen_from(self, side: Side, board_width: Int) -> Spot {
  Spot { x: if side == :front { @from_usb } else { board_width - @from_usb }, y: @from_top }
}

expect Point { from_usb: 10, from_top: 7 }.seen_from(:front, 100) == Spot { x: 10, y: 7 }
expect Point { from_usb: 10, from_top: 7 }.seen_from(:back, 100) == Spot { x: 90, y: 7 }
