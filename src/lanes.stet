// Which parts of a beam's width are still lit. Sunlight is parallel and the mirrors are flat, so a
// beam never spreads. Each shadow just takes a strip out of it.

// A lit strip, in millimetres to the left of the beam's centre line.
pub data Lane { low: Int, high: Int } where low < high

// These are in order, with a gap between each and the next.
pub type Lanes { pub readonly strips: List<Lane> }

// The strip that reaches as far as `half_width` to each side, rounded inward.
pub fn Lanes.within(half_width: F64) -> Lanes {
  reach = half_width.floor().to_int() else panic("a width is finite")
  Lanes { strips: if reach > 0 { [Lane { low: -reach, high: reach }] } else { [] } }
}

pub fn Lanes.width(self) -> Int { @strips.sum(lane => lane.high - lane.low) }

// Takes out a shadow, rounded outward.
pub fn Lanes.shade(edit self, shadow_low: F64, shadow_high: F64) {
  require shadow_low < shadow_high

  low = shadow_low.floor().to_int() else panic("a shadow is finite")
  high = shadow_high.ceil().to_int() else panic("a shadow is finite")
  if @strips.all(lane => lane.high <= low or high <= lane.low) { return }

  var kept = List<Lane>()
  for lane in @strips {
    if lane.low < low { kept.push(Lane { low: lane.low, high: min(lane.high, low) }) }
    if lane.high > high {
      kept.push(Lane { low: max(lane.low, high), high: lane.high })
    }
  }

  @strips = kept
}

pub fn Lanes.overlap(self, other: Lanes) -> Lanes {
  var strips = List<Lane>(), my_next = 0, their_next = 0
  while @strips.get(my_next) is some(mine) and other.strips.get(their_next) is some(theirs) {
    low = max(mine.low, theirs.low)
    high = min(mine.high, theirs.high)
    if low < high { strips.push(Lane { low, high }) }
    if mine.high < theirs.high { my_next += 1 } else { their_next += 1 }
  }

  Lanes { strips }
}

pub fn Lanes.union(self, other: Lanes) -> Lanes {
  var strips = List<Lane>()
  for lane in (@strips + other.strips).sorted_by(each => each.low) {
    if edit strips.last() is some(last) and lane.low <= last.high {
      last.high = max(last.high, lane.high)
    } else {
      strips.push(lane)
    }
  }

  Lanes { strips }
}

pub fn Lanes.covers(self, other: Lanes) -> Bool {
  other.strips.all(
    theirs => @strips.any(mine => mine.low <= theirs.low and theirs.high <= mine.high)
  )
}

// A reflection swaps left and right.
pub fn Lanes.flipped(self) -> Lanes {
  Lanes { strips: @strips.reversed().map(lane => Lane { low: -lane.high, high: -lane.low }) }
}
