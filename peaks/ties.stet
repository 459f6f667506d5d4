// Positions whose bands differ only by rounding tie, and get one band between them. Otherwise their
// last bits would choose which of them is a top or a valley.
//
// A position ties with the earliest one that's nearby in its stretch, and whose draft is the same
// to within rounding. It then shares that draft.
import ../smoothing/window { Window }
import ./band { Band }

// A band whose edges aren't settled yet, since a later tie may lower its allowance for rounding.
pub data Draft { value: F64, noise_reach: F64, allowance: F64 }

// Both allowances have to cover the difference, or a huge one would tie with anything.
fn Draft.ties_with(self, other: Draft) -> Bool {
  @value.is_near(other.value, @allowance)
    and @value.is_near(other.value, other.allowance)
    and @noise_reach.is_near(other.noise_reach, 4.0 * F64.epsilon() * @noise_reach)
}

// A shared draft keeps the smallest allowance, so that a huge one doesn't spread along the series.
fn Draft.share_with(edit self, other: Draft) { @allowance = min(@allowance, other.allowance) }

fn Draft.band(self) -> Band {
  reach = @noise_reach + @allowance
  Band { low: @value - reach, high: @value + reach }
}

// Returns how many of the positions before this one are nearby. Those in its window are. So are
// those back to the last sample, since the search passes over gaps, and finds it next to this one.
pub fn nearby_count(samples: [F64?], position: Size, window: Window) -> Size {
  last_sample = samples[..position].find_last_where(sample => sample is not none) else 0
  position - min(window.start, last_sample)
}

// The positions of one stretch so far, each with the index of its draft.
pub type Ties { drafts: List<Draft>, pub readonly indexes: List<Size> }

pub fn Ties.new() -> Ties { Ties { drafts: [], indexes: [] } }

// Adds the stretch's next position, which may tie with one of the last `nearby`.
pub fn Ties.add(edit self, own: Draft, nearby: Size) {
  tie = @indexes.last_items(nearby).first_where(index => own.ties_with(@drafts[index]))
  if tie is some(index) {
    @drafts[index].share_with(own)
    @indexes.push(index)
  } else {
    @indexes.push(@drafts.size)
    @drafts.push(own)
  }
}

// Appends a band for each of the stretch's positions, and starts a new stretch.
pub fn Ties.end_stretch(edit self, edit bands: List<Band?>) {
  for index in @indexes { bands.push(@drafts[index].band()) }
  @drafts.clear()
  @indexes.clear()
}
