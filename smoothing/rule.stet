// What `smooth` should give at one position, in terms of the caller's samples and options. Only
// claims use it.
import ./growth { Estimate }
import ./kernel { Tolerance }
import ./options { Options }
import ./presence { present_offsets, present_values, window_end, window_start }

// A position, and all that its result depends on.
pub data Site { samples: [F64?], options: Options, tolerance: Tolerance, position: Size }

// What the window of this size gives, for the value and then for each requested derivative. Its
// weights are derived afresh for its own present samples.
pub spec fn Site.estimates(self, size: Int) -> [Estimate] {
  start = window_start(@samples, @position, size)
  end = window_end(@samples, @position, size)
  offsets = present_offsets(@samples, start, end, @position)
  baseline = present_values(@samples, @position, @samples.size).first() else return []
  kernels = kernel.derive(offsets, @options.degree, [0] + @options.derivatives)
  kernel.apply_all(kernels, present_values(@samples, start, end), baseline, @tolerance)
}
