test cell_start {
  0, 0    => 0
  1, 0    => 1
  255, 7  => 255
  257, 7  => 256
  1023, 0 => 512
  1023, 2 => 896
  1024, 2 => 1024
}

expect List.filled_by(8, precision => 1.0 / relative_error(precision))
  == [1.0, 2.0, 4.0, 8.0, 16.0, 32.0, 64.0, 128.0]

expect relative_error(finest) < 0.01

fn count_cells(precision: Precision) -> Int {
  var cells = 0, time = Int.max_value()
  while time >= 0 {
    cells += 1
    time = cell_start(time, precision) - 1
  }

  cells
}

expect count_cells(0) == coarsest_cell_count
expect count_cells(finest) == finest_cell_count
