// Points and boxes on the paper. Every length on the paper is a whole number of micrometers, with x
// running to the right and y running down from the top left corner.

pub const mm = 1000

pub data Point { x: Int, y: Int }

pub fn Point.new(x: Int, y: Int) -> Point { Point { x, y } }
