// Rolls closed seconds into the windows of one length and step, and closes those in turn.
part proofs/series

import ./config { Window }
import ./measurements { Measurement, during }
import ./panes { Pane, PaneShape, are_in_order, find_or_insert, have_shape, held_by, times_held }
import ./percentiles { Percentile }
import ./spans { Span }
import ./summary { Breakdown, break_down }

// Windows end on multiples of the step in Unix time, so those of different collectors line up.
pub type Series {
  pub readonly window: Window,
  pub readonly shape: PaneShape,
  // Where the next window to close ends.
  pub readonly end: Int,
  // A pane for each step of that window that has loads, oldest first.
  pub readonly steps: List<Pane> = [],
  // Every measurement that it was ever given.
  pub readonly rolled_in: ProofOnly<List<Measurement>> = proof_only([]),
} where window.is_valid()
  claim @end % @window.step == 0
  claim are_in_order(@steps) and have_shape(@steps, @shape)
  claim every pane in @steps {
    pane.start % @window.step == 0
      and @end - @window.length <= pane.start < @end
      and pane.lasts(@window.step)
  }
  claim every each in @rolled_in { each.second < @end }
  // A measurement is held once until the window has slid past it, and then not at all.
  claim every each: Measurement {
    times_held(@steps, each)
      == if each.second >= @end - @window.length { @rolled_in.count_of(each) } else { 0 }
  }

// One window, or several empty ones in a row.
pub data Closed { seconds: Span, window_count: Int, breakdown: Breakdown }

pub fn Series.new(window: Window, shape: PaneShape, first_second: Int) -> Series {
  require window.is_valid()

  claim result.window == window and result.shape == shape and result.rolled_in.size == 0
  claim result.end - window.step <= first_second < result.end

  Series { window, shape, end: first_second.round_down(window.step) + window.step }
}

// Adds one second's loads, once the windows that end before it have been closed.
pub fn Series.roll_in(edit self, loads: Pane) {
  require @end - @window.step <= loads.start < @end
  proved require loads.lasts(1)

  claim @rolled_in == old @rolled_in + loads.measurements
  claim @window == old @window and @end == old @end and @shape == old @shape

  at = find_or_insert(edit @steps, @end - @window.step, @shape, @window.length / @window.step)
  @steps[at].merge(loads)
  @rolled_in = proof_only(@rolled_in + loads.measurements)
}

// Only the newest step hasn't been part of an earlier window.
pub fn Series.has_unreported_loads(self) -> Bool {
  claim result or every each in @rolled_in { each.second < @end - @window.step }

  @steps.last() is some(newest) and newest.start == @end - @window.step
}

// Closes the next window, given that every second before `until` has been rolled in. If it's empty,
// so are the rest up to `until`, and they close with it. That keeps a jump of the clock from making
// millions of reports.
pub fn Series.close(edit self, until: Int, wanted: [Percentile]) -> Closed {
  require @end <= until

  spec covered = during(old @rolled_in, result.seconds.start, result.seconds.end)

  claim result.breakdown.is_right_for(covered, @shape.region_count, wanted)
  claim result.window_count == 1 or (result.window_count > 1 and covered.size == 0)
  claim result.seconds.start == old @end - @window.length
  claim result.seconds.end == old @end + (result.window_count - 1) * @window.step
  claim old @end <= result.seconds.end <= until and @end == result.seconds.end + @window.step
  claim @window == old @window and @rolled_in == old @rolled_in and @shape == old @shape

  window_count = if @steps.is_empty() { (until - @end) / @window.step + 1 } else { 1 }
  closed = Closed {
    seconds: Span { start: @end - @window.length, end: @end + (window_count - 1) * @window.step },
    window_count,
    breakdown: break_down(@steps, @shape, wanted),
  }

  proof holds_its_window(self, closed.seconds.end)
  proof summary.breakdown_ignores_order(
    closed.breakdown,
    held_by(@steps),
    during(@rolled_in, closed.seconds.start, closed.seconds.end),
    @shape.region_count,
    wanted,
  )

  @end = closed.seconds.end + @window.step
  next_start = @end - @window.length
  spec before = @steps
  @steps.retain(step => step.start >= next_start)
  proof dropping_steps(before, @window.step, next_start)
  closed
}

// Where the last window to close ended.
pub spec fn Series.closed_until(self) -> Int { @end - @window.step }
