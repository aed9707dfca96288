// Keeps track of how much of a line has been drawn, so that each stage draws only what's new.

import ./interval { Interval }

// Where a reveal starts. From the center, it grows both ways, and the middle column of an odd
// length belongs to the right half.
pub type Anchor = left | center | right

// How far along a reveal is, from 0 to 1. An easing curve may overshoot, so anything less than 0
// counts as 0, and anything more than 1 as 1.
pub type Progress = F64 where not it.is_nan()

// `shown` is the part of `whole` that has been drawn.
pub type Sweep { pub readonly whole: Interval, anchor: Int, pub readonly shown: Interval }
  claim @whole.start <= @shown.start <= @anchor <= @shown.end <= @whole.end

pub fn Sweep.new(whole: Interval, from: Anchor) -> Sweep {
  require whole.start <= whole.end
  claim result.whole == whole and result.shown.is_empty()

  // The halves are equal, or the right one has the middle column too.
  spec left_half = result.anchor - whole.start
  spec right_half = whole.end - result.anchor
  claim if from is :center { left_half <= right_half <= left_half + 1 }

  anchor = match from {
    :left => whole.start
    :center => whole.start + whole.length() / 2
    :right => whole.end
  }

  Sweep { whole, anchor, shown: Interval(anchor, anchor) }
}

// Returns the columns that are newly shown to the left of the anchor, and to its right.
pub fn Sweep.advance(edit self, progress: Progress) -> (Interval, Interval) {
  claim @whole == old @whole
  claim if progress >= 1.0 { @shown == @whole }

  // A column is returned once, in the call that first shows it, and it stays shown.
  claim every x: Int {
    Int((old @shown).has(x)) + Int(result.0.has(x)) + Int(result.1.has(x)) == Int(@shown.has(x))
  }

  before = @shown
  @shown = before.hull(
    Interval(
      @anchor - share(@anchor - @whole.start, progress),
      @anchor + share(@whole.end - @anchor, progress),
    )
  )

  (Interval(@shown.start, before.start), Interval(before.end, @shown.end))
}

// Returns how many of `length` columns show, to the nearest, with halves rounded up.
pub fn share(length: Int, progress: Progress) -> Int {
  if progress <= 0.0 { return 0 }
  if progress >= 1.0 { length } else { (F64(length) * progress).round().to_int_clamped(0, length) }
}
