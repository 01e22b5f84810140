import ./faults { Fault }
import ./matrix { Line, Position }

pub fn at(row: u8, column: u8) -> Position { Position { row, column } }
pub fn row_pin(index: u8) -> Fault { :pin(Line { axis: :row, index }) }
pub fn column_pin(index: u8) -> Fault { :pin(Line { axis: :column, index }) }
