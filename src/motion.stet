// How a mirror moves through the whole day, including between its jobs.
import ./angles { Bearing, Swivel, Turn }

// An idle mirror takes this many minutes to swing toward its next job, or back to be stowed.
const swing_minutes = 20

// The minute is more than 20 minutes from every one in which the mirror works.
spec fn is_far_from_work(working: [Turn?], minute: Int) -> Bool {
  every other, job in working { job is none or (other - minute).abs() > 20 }
}

// Returns the mirror's turn at each minute. `working` has the turn that a beam needs of it, or none
// when it's idle. It starts the day at rest, unless `stow` gives a way to face when it's put away.
pub fn turns(swivel: Swivel, working: [Turn?], stow: Bearing? = none) -> List<Turn> {
  require working.all(job => (job else 0).abs() <= swivel.limit)

  claim result.size == working.size
  claim every turn in result { turn.abs() <= swivel.limit }
  claim every minute, job in working {
    if job is some(needed) { result[minute] == needed }
  }

  // It's at its stow turn in each stowed minute, and as the day starts unless it's working then.
  claim if stow is some(facing) {
    every minute, job in working {
      if is_far_from_work(working, minute) or (minute == 0 and job is none) {
        result[minute] == swivel.nearest_turn(facing)
      }
    }
  }

  stow_turn = stow.map(facing => swivel.nearest_turn(facing))
  var track = List<Turn>(), turn: Turn = 0
  for minute in 0..working.size {
    if next_stop(working, minute, stow_turn) is some((wait, goal)) {
      turn += (goal - turn) / (wait + 1)
    }

    track.push(turn)
  }

  track
}

// Returns how many minutes the mirror has left to swing, and to what turn, or none if it stays put.
fn next_stop(working: [Turn?], minute: Size, stow_turn: Turn?) -> (Size, Turn)? {
  goal = stow_turn else return next_job(working, minute)
  if minute == 0 { return (0, working[0] else goal) }
  if next_job(working, minute) is some(job) { return job }

  // This looks past midnight, so that a late swing keeps its pace.
  for wait in 0..=swing_minutes {
    if is_stowed(working, minute + wait) { return (wait, goal) }
  }

  none
}

// Returns how many minutes off the next job is, and its turn, if it's near enough to prepare for.
fn next_job(working: [Turn?], minute: Size) -> (Size, Turn)? {
  for later in minute..min(minute + swing_minutes + 1, working.size) {
    if working[later] is some(goal) { return (later - minute, goal) }
  }

  none
}

pub fn stowed_minutes(working: [Turn?]) -> Size {
  claim result == range_list(0, working.size).count(minute => is_far_from_work(working, minute))

  List.filled_by(working.size, minute => is_stowed(working, minute)).count(stowed => stowed)
}

fn is_stowed(working: [Turn?], minute: Int) -> Bool {
  claim result == is_far_from_work(working, minute)

  every near in max(minute - swing_minutes, 0)..min(minute + swing_minutes + 1, working.size) {
    working[near] is none
  }
}
