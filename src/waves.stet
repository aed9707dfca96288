// Where a wave is in its cycle, and the curve that follows from that.

import math { tau }
import ./interval { Interval }
import ./outline { Curve, Height, slices_per_column }
import ./profiles { Profile }
import ./style { Wavelength }

// A phase is kept in whole ticks, so that it doesn't drift however long a span is.
const ticks_per_column = 1 << 16

// A cycle starts at `origin`, which is in ticks. The wave is at its middle there, and rising.
pub type Phase { origin: Int, pub readonly wavelength: Wavelength }

// Returns the phase of a wave that starts at the column x.
pub fn Phase.new(x: Int, wavelength: Wavelength) -> Phase {
  Phase { origin: x * ticks_per_column, wavelength }
}

// Returns how far into its cycle the wave is at the left edge of column x.
fn Phase.ticks_at(self, x: Int) -> Int {
  (x * ticks_per_column - @origin).floor_mod(Int(@wavelength) * ticks_per_column)
}

// Says whether both waves are the same fraction of the way through their cycles at the left edge of
// column x, to within a tick.
pub spec fn Phase.continues(self, earlier: Phase, x: Int) -> Bool {
  opaque

  claim if self == earlier { result }

  0
    <= earlier.exact_ticks_at(x) * @wavelength - @exact_ticks_at(x) * earlier.wavelength
    < earlier.wavelength
}

spec fn Phase.exact_ticks_at(self, x: Int) -> Int {
  (x * ticks_per_column - @origin).floor_mod(Int(@wavelength) * ticks_per_column)
}

// Returns the phase of a wave that takes over from this one at the column x.
pub fn Phase.carried(self, x: Int, wavelength: Wavelength) -> Phase {
  claim result.wavelength == wavelength

  // Both are the same fraction of the way through their cycles, to within a tick.
  claim 0 <= @ticks_at(x) * wavelength - result.ticks_at(x) * @wavelength < @wavelength
  claim result.continues(self, x)

  Phase { origin: x * ticks_per_column - @ticks_at(x) * wavelength / @wavelength, wavelength }
}

// Returns the middle of a wave, in a band that starts at the row `band_top`. It may be less than a
// cycle, and is then only right in the columns of `path`.
pub fn Phase.curve(self, profile: Profile, band_top: Int, path: Interval) -> Curve {
  swing = profile.swing()
  middle = profile.crest(band_top) + swing
  lag = F64(@origin.floor_mod(ticks_per_column)) / F64(ticks_per_column)
  cycle = Int(@wavelength) * slices_per_column
  first = ((path.start - @origin.floor_div(ticks_per_column)) * slices_per_column).floor_mod(cycle)
  heights = List<Height>.filled_by(min(path.length() * slices_per_column, cycle), i => {
    // The angle stays within one cycle, so that it rounds the same wherever the path starts.
    slice = if first + i < cycle { first + i } else { first + i - cycle }
    angle = tau * (F64(slice) / F64(slices_per_column) - lag) / F64(@wavelength)
    rise = (F64(swing) * angle.sin()).round().to_int() else panic("a sine is finite")
    Height(middle - rise)
  })

  Curve { origin: path.start, heights }
}
