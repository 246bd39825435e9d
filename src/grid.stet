// Divides load times into cells that widen with the time. A histogram has at most one bucket for
// each cell.
//
// At precision p, each doubling of the time is cut into 2^p equal cells. So each cell lies inside
// one cell of any lower precision, and buckets can always be combined without splitting one.
part proofs/grid

// This is the unit of Go's time.Duration, so nothing is rounded on the way in.
pub type Nanoseconds = Int where it >= 0

// Cells start out under 1% wide, which is finer than page loads can be timed.
pub const finest = 7

pub type Precision = Int where 0 <= it <= finest

// At precision 0 there's one cell for 0, and one for each power of two.
pub const coarsest_cell_count = 64
pub const finest_cell_count = (64 - finest) << finest

// Returns the shortest time that shares a cell with `time`.
pub fn cell_start(time: Nanoseconds, precision: Precision) -> Nanoseconds {
  claim result <= time and result.bit_width() == time.bit_width()

  clear_low_bits(time, dropped_bits(time, precision))
}

type BitCount = Int where 0 <= it <= 62

fn dropped_bits(time: Nanoseconds, precision: Precision) -> BitCount {
  max(time.bit_width() - 1 - precision, 0)
}

fn clear_low_bits(time: Nanoseconds, count: BitCount) -> Nanoseconds { (time >> count) << count }

// Returns the most that two times in one cell can differ by, as a fraction of the shorter.
pub fn relative_error(precision: Precision) -> F64 {
  claim result * F64(1 << precision) == 1.0

  1.0 / F64(1 << precision)
}
