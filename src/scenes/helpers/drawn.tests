// What several generated tests draw. With few of each, steps often meet at one truck, row or day.

pub type TruckId = Int where 1 <= it <= 2
pub type RowId = Int where 1 <= it <= 5
pub type MarchDay = Int where 2 <= it <= 6
