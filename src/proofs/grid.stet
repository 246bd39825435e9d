// The facts about cells that the proofs of histograms rest on.
part of grid

pub proof fn cells_are_in_order(a: Nanoseconds, b: Nanoseconds, precision: Precision) {
  claim (a < cell_start(b, precision)) == (cell_start(a, precision) < cell_start(b, precision))
}

pub proof fn cells_nest(a: Nanoseconds, b: Nanoseconds, fine: Precision, coarse: Precision) {
  require coarse <= fine, cell_start(a, fine) == cell_start(b, fine)

  claim cell_start(a, coarse) == cell_start(b, coarse)

  prove a.bit_width() == b.bit_width()

  clearing_more(a, dropped_bits(a, fine), dropped_bits(a, coarse))
  clearing_more(b, dropped_bits(b, fine), dropped_bits(b, coarse))
}

pub proof fn cells_are_narrow(low: Nanoseconds, high: Nanoseconds, precision: Precision) {
  require cell_start(low, precision) == cell_start(high, precision)

  claim high - low <= (low >> precision)

  prove low.bit_width() == high.bit_width()

  prove (1 << dropped_bits(low, precision)) - 1 <= (low >> precision) by bits
}

proof fn clearing_more(time: Nanoseconds, few: BitCount, more: BitCount) {
  require few <= more

  claim clear_low_bits(clear_low_bits(time, few), more) == clear_low_bits(time, more) by bits
}
