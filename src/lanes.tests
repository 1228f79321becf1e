type Edge = Int where -12 <= it <= 12
type Breadth = Int where 1 <= it <= 6
data Shadow { low: Edge, breadth: Breadth }

fn shaded(shadows: [Shadow]) -> Lanes {
  var lanes = Lanes.within(10.0)
  for shadow in shadows {
    lanes.shade(F64(shadow.low), F64(shadow.low + shadow.breadth))
  }

  lanes
}

// The model lists each lit millimetre by its low edge.
fn model(shadows: [Shadow]) -> List<Int> {
  List
    .filled_by(20, i => i - 10)
    .filter(cell => not shadows.any(shadow => shadow.low <= cell < shadow.low + shadow.breadth))
}

fn cells(lanes: Lanes) -> List<Int> {
  lanes.strips.flat_map(lane => List.filled_by(lane.high - lane.low, i => lane.low + i))
}

test "lanes agree with a list of lit millimetres" (first: List<Shadow>, second: List<Shadow>) {
  lanes = shaded(first)
  expect cells(lanes) == model(first)
  expect lanes.width() == model(first).size
  expect cells(lanes.flipped()) == model(first).map(cell => -1 - cell).reversed()
  expect lanes.overlap(shaded(second)) == shaded(first + second)
  expect cells(lanes.union(shaded(second))) == Set.of(model(first) + model(second)).keys().sorted()
  expect lanes.union(shaded(second)).covers(lanes)
  expect lanes.covers(shaded(second)) == model(second).all(cell => model(first).has(cell))
}

test "rounding never adds light" {
  var lanes = Lanes.within(5.9)
  lanes.shade(-0.1, 1.1)
  expect lanes.strips == [Lane { low: -5, high: -1 }, Lane { low: 2, high: 5 }]
  expect Lanes.within(each(0.9, -3.0)).width() == 0
}
