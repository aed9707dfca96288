// Keeps track of how much of a line has been drawn, so that each stage draws only what's new.

import ./growth { Growth, Origin, Progress }
import ./interval { Interval }

// Where a reveal starts. From the center, it grows both ways, and the middle column of an odd
// length belongs to the right half.
pub type Anchor = left | center | right

table origin_of(anchor: Anchor) -> Origin {
  :left   => :start
  :center => :middle
  :right  => :end
}

// `shown` has the columns that have been drawn.
pub type Sweep { pub readonly growth: Growth, pub readonly shown: Interval }
  claim @growth.can_show(@shown)

pub fn Sweep.new(whole: Interval, from: Anchor) -> Sweep {
  require whole.start <= whole.end
  claim result.growth.whole == whole and result.shown.is_empty()
  claim if from is :center { result.growth.is_halved() }

  growth = Growth(whole, origin_of(from))
  Sweep { growth, shown: growth.shown_at(0.0) }
}

// Returns the columns that are newly shown to the left of the anchor, and to its right.
pub fn Sweep.advance(edit self, progress: Progress) -> (Interval, Interval) {
  claim @growth == old @growth
  claim if progress >= 1.0 { @shown == @growth.whole }

  // A column is returned once, in the call that first shows it, and it stays shown.
  claim every x: Int {
    Int((old @shown).has(x)) + Int(result.0.has(x)) + Int(result.1.has(x)) == Int(@shown.has(x))
  }

  before = @shown
  @shown = before.hull(@growth.shown_at(progress))
  (Interval(@shown.start, before.start), Interval(before.end, @shown.end))
}
