// A pane holds each region's loads for one stretch of time: a second, or one step of a window.
import ./histogram { Capacity, Histogram }

// Regions are numbered from 0.
pub data Pane { start: Int, regions: List<Histogram> }

// What all of a tracker's panes have in common.
pub data PaneShape { region_count: Size, capacity: Capacity }

pub fn Pane.new(start: Int, shape: PaneShape) -> Pane {
  var regions = List<Histogram>()
  regions.reserve_exact(shape.region_count)
  for _ in 0..shape.region_count { regions.push(Histogram.new(shape.capacity)) }
  Pane { start, regions }
}

pub fn Pane.merge(edit self, other: Pane) {
  require other.regions.size == @regions.size

  for region, loads in other.regions { @regions[region].merge(loads) }
}

// Returns the position of the pane that begins at `start`, in a list that's in order of time. Panes
// are only made once they're needed, so a quiet stretch costs neither time nor memory.
pub fn find_or_insert(edit panes: List<Pane>, start: Int, shape: PaneShape) -> Size {
  at = panes.partition_point(pane => pane.start < start)
  if at == panes.size or panes[at].start != start { panes.insert(at, Pane.new(start, shape)) }
  at
}
