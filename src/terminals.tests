// The small terminals on which nothing may be hidden, as (columns, rows).

pub const smallest: List<(Int, Int)> = [lowest(40), lowest(80)]

pub type Columns = Int where 40 <= it <= 100
pub type Rows = Int where 10 <= it <= 26

// The lowest one of this width.
pub fn lowest(columns: Columns) -> (Int, Int) {
  (columns, if columns < 80 { 12 } else { 10 })
}

// One of this size, or the lowest of this width if that's taller.
pub fn supported(columns: Columns, rows: Rows) -> (Int, Int) {
  (columns, max(rows, lowest(columns).1))
}
