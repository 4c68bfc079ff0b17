// The quantities of a road job. Their limits are far beyond any real job's, and are tested as a
// request is read.

// A length, or a chainage, which is a distance along the road from its start.
pub type Metres = Int where 0 <= it <= 1_000_000

pub type Name = Text
  where not it.is_blank() and it.char_count() <= 100, "must have 1 to 100 characters"

pub type CubicMetres = Decimal(2)
pub type Capacity = CubicMetres where 0 < it <= 100
pub type Order = CubicMetres where 0 <= it <= 10_000_000

// Kenyan shillings.
pub type Kes = Decimal(2)
pub type Price = Kes where 0 <= it <= 1_000_000
