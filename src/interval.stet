// Ranges of columns or rows, and what's left of one when others are cut out of it.

// The whole numbers from `start` up to, but not including, `end`. It's empty if `end <= start`.
pub data Interval { start: Int, end: Int }

pub const all_columns = Interval(Int.min_value(), Int.max_value())

pub fn Interval.new(start: Int, end: Int) -> Interval { Interval { start, end } }

pub fn Interval.is_empty(self) -> Bool { @end <= @start }

pub fn Interval.length(self) -> Int { max(@end - @start, 0) }

pub fn Interval.has(self, at: Int) -> Bool { @start <= at < @end }

pub fn Interval.intersection(self, other: Interval) -> Interval {
  claim every at: Int { result.has(at) == (@has(at) and other.has(at)) }

  Interval(max(@start, other.start), min(@end, other.end))
}

pub fn Interval.overlaps(self, other: Interval) -> Bool { not @intersection(other).is_empty() }

pub spec fn Interval.holds(self, other: Interval) -> Bool {
  @start <= other.start and other.end <= @end
}

// Returns the interval that covers both of these, and whatever lies between them.
pub fn Interval.hull(self, other: Interval) -> Interval {
  Interval(min(@start, other.start), max(@end, other.end))
}

pub fn Interval.widened(self, margin: Int) -> Interval { Interval(@start - margin, @end + margin) }

// Returns the intersection, except that an empty one is still somewhere within `outer`.
internal fn Interval.clamped_to(self, outer: Interval) -> Interval {
  start = min(max(@start, outer.start), outer.end)
  Interval(start, max(min(@end, outer.end), start))
}

// Returns the stretches of this interval that none of `blocked` covers, from left to right. The
// blocked intervals may overlap, and be in any order.
pub fn Interval.without(self, take blocked: List<Interval>) -> List<Interval> {
  claim every part in result { @start <= part.start < part.end <= @end }
  claim every part in result {
    every block in old blocked { not part.overlaps(block) }
  }

  claim every at in @start..@end { covers(old blocked, at) or covers(result, at) }
  claim are_in_order(result)
  claim every part in result { @leaves(old blocked, part) }
  claim every j in 0..result.size {
    every i in 0..j { result[i].end < result[j].start }
  }

  blocked.sort_by(block => block.start)

  var parts = List<Interval>(), next = @start
  for i, block in blocked {
    invariant every done in blocked[..i] { done.is_empty() or done.end <= next }
    invariant next == @start or covers(blocked, next - 1)

    // The blocks are sorted, so none that comes later can reach back into a finished part.
    invariant every part in parts {
      every other in blocked { not part.overlaps(other) }
    }

    if block.is_empty() { continue }
    before = Interval(next, min(block.start, @end))
    if not before.is_empty() { parts.push(before) }
    next = max(next, block.end)
  }

  if next < @end { parts.push(Interval(next, @end)) }
  parts
}

// Says whether `part` is a stretch that none of `blocked` covers, and can't grow at either end.
pub spec fn Interval.leaves(self, blocked: [Interval], part: Interval) -> Bool {
  @start <= part.start < part.end <= @end
    and (part.start == @start or covers(blocked, part.start - 1))
    and (part.end == @end or covers(blocked, part.end))
    and every at in part.start..part.end { not covers(blocked, at) }
}

// Says whether cutting this interval in two gives these, either of which may be empty.
pub spec fn Interval.splits_into(self, left: Interval, right: Interval) -> Bool {
  @start <= left.end <= @end and (left.start, left.end, right.end) == (@start, right.start, @end)
}

// Says whether these go from left to right, and none is empty or overlaps another.
pub spec fn are_in_order(intervals: [Interval]) -> Bool {
  every j in 0..intervals.size {
    not intervals[j].is_empty() and every i in 0..j { intervals[i].end <= intervals[j].start }
  }
}

pub spec fn covers(intervals: [Interval], at: Int) -> Bool {
  any interval in intervals { interval.start <= at < interval.end }
}
