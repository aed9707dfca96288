// A line's size and height.

import ./interval { Interval }
import ./outline { units_per_row }

// `top` is the first row that the line reaches. Only a wave has an amplitude.
pub data Profile { top: Int, amplitude: u16, thickness: u16 }

pub fn Profile.rows(self) -> Interval { Interval(@top, @top + @thickness + 2 * Int(@amplitude)) }

// Returns the height of the line's middle at a crest, in a band that starts at the row `band_top`.
pub fn Profile.crest(self, band_top: Int) -> Int {
  (@top - band_top) * units_per_row + Int(@thickness) * units_per_row / 2
}

// Returns how far the line's middle swings each way, in the same units.
pub fn Profile.swing(self) -> Int { Int(@amplitude) * units_per_row }
