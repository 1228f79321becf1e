// How a mirror moves through the whole day, including between its jobs.
import ./angles { Swivel, Turn }

// An idle mirror starts to swing toward its next job this many minutes ahead.
const lead_minutes = 20

// Returns the mirror's turn at each minute. `working` has the turn that a beam needs of it, or none
// when it's idle. It starts the day at rest.
pub fn turns(swivel: Swivel, working: [Turn?]) -> List<Turn> {
  require working.all(job => (job else 0).abs() <= swivel.limit)

  claim result.size == working.size
  claim every turn in result { turn.abs() <= swivel.limit }
  claim every minute, job in working {
    if job is some(needed) { result[minute] == needed }
  }

  var track = List<Turn>(), turn: Turn = 0
  for minute in 0..working.size {
    if next_job(working, minute) is some((wait, goal)) { turn += (goal - turn) / (wait + 1) }
    track.push(turn)
  }

  track
}

// Returns how many minutes off the next job is, and its turn, if it's near enough to prepare for.
fn next_job(working: [Turn?], minute: Size) -> (Size, Turn)? {
  for later in minute..min(minute + lead_minutes + 1, working.size) {
    if working[later] is some(goal) { return (later - minute, goal) }
  }

  none
}
