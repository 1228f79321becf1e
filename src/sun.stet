// The clock, and where the sun stands at each minute.
import json { Json }
import ./angles { Bearing }

pub const minutes_per_day = 1440

// The minute that starts this long after midnight.
pub type Minute = Int where 0 <= it < minutes_per_day

// A time from 00:00 to 24:00.
pub data Time { minutes: Int } where 0 <= minutes <= minutes_per_day

pub Time is Shown {
  fn text(self) -> Text {
    "{(@minutes / 60).zero_pad(2)}:{(@minutes % 60).zero_pad(2)}"
  }
}

pub Time is FromText {
  misfit = "must be a time from 00:00 to 24:00"

  fn read(text: Str) -> Time? {
    (hour_digits, some(minute_digits)) = text.cut(':') else return none
    if hour_digits.size > 2 or minute_digits.size != 2 { return none }
    hour = try hour_digits.parse_digits(10)
    minute = try minute_digits.parse_digits(10)
    if hour > 24 or minute > 59 or hour * 60 + minute > minutes_per_day { return none }
    Time { minutes: hour * 60 + minute }
  }
}

// 0 is the right-hand horizon, 90 is overhead and 180 is the left-hand horizon.
pub type SunAngle = F64 where -90.0 <= it <= 270.0, "must be -90 to 270 degrees"

pub data Sighting is Json { time: Time, angle: SunAngle }

pub type SunPath = List<Sighting>
  where it.size >= 2, "needs at least two times",
    is_in_order(it), "needs each time to be later than the one before"

fn is_in_order(sightings: [Sighting]) -> Bool {
  every i in 1..sightings.size { sightings[i - 1].time.minutes < sightings[i].time.minutes }
}

// Returns the direction of the sun, which moves evenly from each sighting to the next. Returns none
// at night: before the first sighting, from the last one on, and when it isn't above the horizon.
pub fn bearing_at(path: SunPath, minute: Minute) -> Bearing? {
  next = try path.find_where(sighting => sighting.time.minutes > minute)
  before = try path.get(next - 1)
  after = path[next]
  share = F64(minute - before.time.minutes) / F64(after.time.minutes - before.time.minutes)
  angle = angles.from_degrees(before.angle + (after.angle - before.angle) * share)
  if 0 < angle < angles.half_circle { angle } else { none }
}
