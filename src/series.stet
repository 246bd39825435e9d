// Rolls closed seconds into the windows of one length and step, and closes those in turn.
import ./config { Window }
import ./panes { Pane, PaneShape, find_or_insert }
import ./percentiles { Percentile }
import ./summary { Breakdown, break_down }

// Windows end on multiples of the step in Unix time, so those of different collectors line up.
pub type Series {
  window: Window,
  // Where the next window to close ends.
  pub readonly end: Int,
  // A pane for each step of that window that has loads, oldest first.
  steps: List<Pane> = [],
} where window.is_valid()

// One window, or several empty ones in a row.
pub data Closed { start: Int, end: Int, window_count: Int, breakdown: Breakdown }

pub fn Series.new(window: Window, first_second: Int) -> Series {
  require window.is_valid()

  Series { window, end: first_second.round_down(window.step) + window.step }
}

// Adds a second, once the windows that end before it have been closed.
pub fn Series.roll_in(edit self, second: Pane, shape: PaneShape) {
  require @end - @window.step <= second.start < @end

  at = find_or_insert(edit @steps, @end - @window.step, shape)
  @steps[at].merge(second)
}

// Only the newest step hasn't been part of an earlier window.
pub fn Series.has_unreported_loads(self) -> Bool {
  @steps.last() is some(newest) and newest.start == @end - @window.step
}

// Closes the next window, given that every second before `until` has been rolled in. If it's empty,
// so are the rest up to `until`, and they close with it. That keeps a jump of the clock from making
// millions of reports.
pub fn Series.close(edit self, until: Int, shape: PaneShape, wanted: [Percentile]) -> Closed {
  require @end <= until

  window_count = if @steps.is_empty() { (until - @end) / @window.step + 1 } else { 1 }
  closed = Closed {
    start: @end - @window.length,
    end: @end + (window_count - 1) * @window.step,
    window_count,
    breakdown: break_down(@steps, shape, wanted),
  }

  @end = closed.end + @window.step
  next_start = @end - @window.length
  @steps.retain(step => step.start >= next_start)
  closed
}
