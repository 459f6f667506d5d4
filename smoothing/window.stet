// Where a window of a given size lies around a position.

// The positions `start..end` of a series.
pub data Window { start: Size, end: Size } where start <= end

pub fn Window.size(self) -> Size { @end - @start }

// Centers a window on `position`. Near an end of the series it slides inward and keeps its size,
// and it's never longer than the series.
pub fn around(position: Size, size: Size, series_size: Size) -> Window {
  require position < series_size, size >= 1

  claim result.start <= position < result.end <= series_size
  claim result.size() == min(size, series_size)
  claim result.start == position - size / 2 or result.start == 0 or result.end == series_size

  fitting_size = min(size, series_size)
  start = (position - size / 2).clamp(0, series_size - fitting_size)
  Window { start, end: start + fitting_size }
}
