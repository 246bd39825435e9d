// The facts about cells that the proofs of histograms rest on.
part of grid

pub proof fn cells_are_in_order(a: Nanoseconds, b: Nanoseconds, precision: Precision) {
  claim (a < cell_start(b, precision)) == (cell_start(a, precision) < cell_start(b, precision))

  if a.bit_width() == b.bit_width() {
    clearing_keeps_order(a, b, dropped_bits(a, precision))
  } else {
    wider_is_longer(a, cell_start(b, precision))
    wider_is_longer(cell_start(b, precision), cell_start(a, precision))
  }
}

pub proof fn cells_nest(a: Nanoseconds, b: Nanoseconds, fine: Precision, coarse: Precision) {
  require coarse <= fine, cell_start(a, fine) == cell_start(b, fine)

  claim cell_start(a, coarse) == cell_start(b, coarse)

  prove a.bit_width() == b.bit_width()

  clearing_more(a, dropped_bits(a, fine), dropped_bits(a, coarse))
  clearing_more(b, dropped_bits(b, fine), dropped_bits(b, coarse))
}

pub proof fn cells_are_narrow(low: Nanoseconds, high: Nanoseconds, precision: Precision) {
  require cell_start(low, precision) == cell_start(high, precision)

  claim high - low <= (low >> precision)

  prove low.bit_width() == high.bit_width()

  clearing_loses_little(high, dropped_bits(low, precision))
  prove (1 << dropped_bits(low, precision)) - 1 <= (low >> precision) by bits
}

pub proof fn coarsest_cells_are_doublings(a: Nanoseconds, b: Nanoseconds) {
  claim if a.bit_width() == b.bit_width() { cell_start(a, 0) == cell_start(b, 0) }
}

proof fn wider_is_longer(a: Nanoseconds, b: Nanoseconds) {
  claim if a.bit_width() < b.bit_width() { a < b }
}

proof fn clearing_keeps_order(a: Nanoseconds, b: Nanoseconds, count: BitCount) {
  claim (a < clear_low_bits(b, count)) == (clear_low_bits(a, count) < clear_low_bits(b, count))
}

proof fn clearing_more(time: Nanoseconds, few: BitCount, more: BitCount) {
  require few <= more

  claim clear_low_bits(clear_low_bits(time, few), more) == clear_low_bits(time, more) by bits
}

proof fn clearing_loses_little(time: Nanoseconds, count: BitCount) {
  claim time - clear_low_bits(time, count) < (1 << count)
}
