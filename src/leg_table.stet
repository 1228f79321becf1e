// A value for each leg that leaves a mirror, whether for another mirror or for the window.
import ./optics { Target }

// Each mirror has a row, with a column for each target. No mirror has a leg to itself, so the
// window takes that column.
pub type LegTable<T> { rows: List<List<T>> }

fn target_in(from: Size, column: Size) -> Target {
  if column == from { :window } else { :mirror(column) }
}

fn column_of(from: Size, target: Target) -> Size {
  require target != :mirror(from)

  match target {
    :mirror(to) => to
    :window => from
  }
}

pub fn LegTable.filled_by<T>(mirrors: Size, value_of: fn(Size, Target) -> T) -> LegTable<T> {
  LegTable {
    rows: List.filled_by(
      mirrors,
      from => List.filled_by(mirrors, column => value_of(from, target_in(from, column))),
    ),
  }
}

pub fn LegTable.at(self, from: Size, target: Target) -> edit T {
  @rows[from][column_of(from, target)]
}

// Goes through the legs that leave one mirror.
pub inline fn LegTable.each_from(self, from: Size, visit: fn(Target, T)) {
  for column, value in @rows[from] { visit(target_in(from, column), value) }
}

pub fn LegTable.sum(self, count: fn(T) -> Int) -> Int { @rows.sum(row => row.sum(count)) }

test "each mirror has a leg to every other one, and to the window" {
  legs = LegTable.filled_by(3, (from, target) => (from, target))
  var targets = List<Target>()
  legs.each_from(1, (target, value) => {
    expect value == (1, target) and legs.at(1, target) == value
    targets.push(target)
  })

  expect targets == [:mirror(0), :window, :mirror(2)]
}
