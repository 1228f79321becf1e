const swivel = Swivel { rest: 0, limit: 100 }

test "an idle mirror swings evenly to its next job, and stays put after its last" {
  expect turns(swivel, [none, 40, none, none, -20, none]) == [20, 40, 20, 0, -20, -20]
}

test "a mirror waits at rest until its job is near" {
  var working: List<Turn?> = List.filled(30, none)
  working.push(42)
  expect turns(swivel, working)[8..13] == [0, 0, 2, 4, 6]
}

fn idle(minutes: Size) -> List<Turn?> { List.filled(minutes, none) }
fn job(turn: Turn) -> List<Turn?> { [turn] }
fn held(turn: Turn, minutes: Size) -> List<Turn> { List.filled(minutes, turn) }

// The 20 minutes between two turns.
fn swing(from: Turn, to: Turn) -> List<Turn> {
  List.filled_by(20, minute => from + (to - from) * (minute + 1) / 21)
}

test "a stowed mirror swings out in the 20 minutes before a job, and back in the 20 after" {
  expect turns(swivel, idle(23) + job(0) + job(21) + idle(22), stow: -42)
    == held(-42, 3) + swing(-42, 0) + [0, 21] + swing(21, -42) + held(-42, 2)
}

test "a mirror is stowed between two jobs only if they leave it a stowed minute" {
  expect turns(swivel, job(0) + idle(41) + job(21), stow: -42)
    == held(0, 1) + swing(0, -42) + [-42] + swing(-42, 21) + [21]
  expect turns(swivel, job(0) + idle(40) + job(21), stow: -42) == held(0, 21) + swing(0, 21) + [21]
}

test "a mirror starts the day stowed unless it's working, and doesn't hurry back for midnight" {
  expect turns(swivel, [none, none, none, 0, none, none], stow: -42) == [-42, -28, -14, 0, -2, -4]
  expect turns(swivel, [0, none], stow: -42) == [0, -2]
}

test "a mirror that never works is stowed all day, within its limits" {
  expect turns(swivel, idle(50), stow: -42) == held(-42, 50)
  expect turns(swivel, idle(50), stow: -101) == held(-100, 50)
}

// A model of stowing, from the rules in README.md and NOTES.md. It goes by the jobs on either side
// of one minute. `unstowed` is how the mirror moves without stowing.
fn by_the_rules(working: [Turn?], minute: Size, stow_turn: Turn, unstowed: [Turn]) -> Int {
  if working[minute] is some(needed) { return needed }
  before = working[..minute].find_last_where(turn => turn is not none)
  after = working[minute..].find_where(turn => turn is not none).map(wait => minute + wait)
  if before is some(last) and after is some(next) and next - last <= 41 { return unstowed[minute] }
  if before is some(last) and minute - last <= 20 {
    return unstowed[last] + (stow_turn - unstowed[last]) * (minute - last) / 21
  }

  if after is some(next) and next - minute <= 20 {
    return unstowed[next] + (stow_turn - unstowed[next]) * (next - minute) / min(next, 21)
  }

  stow_turn
}

type Gap = Int where 0 <= it <= 60

test "any day's stowing follows the rules" (jobs: List<(Gap, Turn)>, last: Gap, stow: Bearing) {
  free = Swivel { rest: 0, limit: angles.half_circle }
  working = jobs.flat_map(((gap, turn)) => idle(gap) + job(turn)) + idle(last)
  unstowed = turns(free, working)
  for minute, turn in turns(free, working, stow) {
    // Each of a swing's steps is rounded to a millionth of a degree.
    expect (turn - by_the_rules(working, minute, free.nearest_turn(stow), unstowed)).abs() <= 21
  }
}
