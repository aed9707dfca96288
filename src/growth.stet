// How much of a line shows at each progress. A reveal and a link both grow in this way.

import ./interval { Interval }

// How far along an animation is, from 0 to 1. An easing curve may overshoot, so anything less than
// 0 counts as 0, and anything more than 1 as 1.
pub type Progress = F64 where not it.is_nan()

// Where a line grows from. From the middle, it grows both ways, and the middle column of an odd
// length belongs to the later half.
pub type Origin = start | middle | end

// What shows reaches out from `anchor` on both sides, until it's all of `whole`.
pub type Growth { pub readonly whole: Interval, pub readonly anchor: Int }
  claim @whole.start <= @anchor <= @whole.end, @whole.end - @whole.start <= Int.max_value()

// Says whether the halves are equal, or the later one has the middle column too.
pub spec fn Growth.is_halved(self) -> Bool {
  (earlier, later) = (@anchor - @whole.start, @whole.end - @anchor)
  earlier <= later <= earlier + 1
}

pub fn Growth.new(whole: Interval, from: Origin) -> Growth {
  require whole.start <= whole.end
  claim result.whole == whole
  claim if from is :middle { result.is_halved() }

  length = whole.length()
  before_anchor = match from {
    :start => 0
    :middle => length / 2
    :end => length
  }

  Growth { whole, anchor: whole.start + before_anchor }
}

// Says whether `shown` is within the whole, and reaches out from the anchor.
pub spec fn Growth.can_show(self, shown: Interval) -> Bool {
  @whole.start <= shown.start <= @anchor <= shown.end <= @whole.end
}

// Returns the part that shows at this progress.
pub fn Growth.shown_at(self, progress: Progress) -> Interval {
  claim @can_show(result)
  claim if progress <= 0.0 { result.is_empty() }
  claim if progress >= 1.0 { result == @whole }

  Interval(
    @anchor - share(@anchor - @whole.start, progress),
    @anchor + share(@whole.end - @anchor, progress),
  )
}

// Returns how many of `length` columns show, to the nearest, with halves rounded up.
fn share(length: Int, progress: Progress) -> Int {
  if progress <= 0.0 { return 0 }
  if progress >= 1.0 { length } else { (F64(length) * progress).round().to_int_clamped(0, length) }
}
