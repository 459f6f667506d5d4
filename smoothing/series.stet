// A series with its absent samples squeezed out, so that any window of it is one slice.
import ../problem { Problem }
import ./window as windows { Window }

pub type Series {
  // The present samples, and the position of each.
  pub readonly values: List<F64>,
  pub readonly positions: List<Size>,

  // How many present samples come before each position, and before the end.
  ranks: List<Size>,
}

pub fn Series.new(samples: [F64?]) -> Series fails Problem {
  var values = List<F64>(), positions = List<Size>(), ranks: List<Size> = [0]
  for position, sample in samples {
    if sample is some(value) {
      if not value.is_finite() { fail :not_finite(position) }
      values.push(value)
      positions.push(position)
    }

    ranks.push(values.size)
  }

  Series { values, positions, ranks }
}

// The number of positions, whether or not their samples are present.
pub fn Series.size(self) -> Size { @ranks.size - 1 }

pub fn Series.values_in(self, window: Window) -> [F64] {
  @values[@ranks[window.start]..@ranks[window.end]]
}

// Returns how far each of the window's present samples is from `position`.
pub fn Series.offsets_in(self, window: Window, position: Size) -> List<Int> {
  @positions[@ranks[window.start]..@ranks[window.end]].map(present => present - position)
}

// Returns the first present sample at or after `position`. There has to be one.
pub fn Series.next_value(self, position: Size) -> F64 { @values[@ranks[position]] }

// Whether the window's present samples determine a polynomial that can be read at `position`
// without extrapolating.
pub fn Series.supports(self, window: Window, position: Size, degree: Size) -> Bool {
  @count(window.start, window.end) > degree
    and @count(window.start, position + 1) > 0
    and @count(position, window.end) > 0
}

// Whether a position has enough present neighbors to be reported. Without the limit on its gap, the
// middle of a long gap could be filled while the edges weren't.
pub fn Series.has_enough_neighbors(self, position: Size, neighborhood: Size, degree: Size) -> Bool {
  @supports(windows.around(position, neighborhood, @size()), position, degree)
    and @gap_size(position) <= neighborhood / 2
}

// Returns the length of the run of absent samples that `position` is in, which is 0 if its sample
// is present. There has to be a present sample at or before it, and one at or after it.
fn Series.gap_size(self, position: Size) -> Int {
  previous = @positions[@ranks[position + 1] - 1]
  next = @positions[@ranks[position]]
  max(next - previous - 1, 0)
}

fn Series.count(self, start: Size, end: Size) -> Int { @ranks[end] - @ranks[start] }
