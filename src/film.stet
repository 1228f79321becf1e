// SVG animation with a frame for each minute. Nothing is blended between frames, because a beam
// that slid from one minute's place to the next could cross a wall.
import markup
import ./day { Day }
import ./sun { minutes_per_day }

// This much night is shown before sunrise and after sunset.
const twilight_minutes = 20

// Plays the minutes from `start` up to `end` in a loop. A viewer that can't animate shows `still`.
pub data Film { start: Size, end: Size, still: Size, seconds: F64 }
  where start <= still < end <= minutes_per_day

// An attribute's value in the still picture, and the element that animates it.
pub data Track { still: Text, motion: Html }

pub fn Film.new(planned: Day, seconds: F64) -> Film {
  sunrise = planned.find_where(slot => slot.sun is not none) else 0
  sunset = planned.find_last_where(slot => slot.sun is not none) else minutes_per_day - 1
  brightest =
    planned.find_max_by(slot => slot.duty?.job.light else 0) else panic("a day has minutes")
  Film {
    start: max(sunrise - twilight_minutes, 0),
    end: min(sunset + 1 + twilight_minutes, minutes_per_day),
    still: if planned[brightest].duty is none { (sunrise + sunset) / 2 } else { brightest },
    seconds,
  }
}

// How far through the film a minute starts, from 0 to 1.
pub fn Film.progress(self, minute: Int) -> F64 { F64(minute - @start) / F64(@end - @start) }

// Returns SVG's lists of values and of their times. A value that doesn't change isn't repeated.
fn Film.keys(self, value_at: fn(Size) -> Text) -> (Text, Text) {
  var values = List<Text>(), times = List<Text>()
  for minute in @start..@end {
    value = value_at(minute)
    if values.last() == value { continue }
    values.push(value)
    times.push(@progress(minute).round_to(5).without_exponent())
  }

  (values.join(";"), times.join(";"))
}

pub table Property | element: Str {
  shape            | "animate attributeName='d'"
  fill             | "animate attributeName='fill'"
  opacity          | "animate attributeName='opacity'"
  shift            | "animateTransform attributeName='transform' type='translate'"
  rotation         | "animateTransform attributeName='transform' type='rotate'"
}

// All that numbers, colors and paths need, and nothing that could act as markup.
const value_characters = ascii_set("0123456789abcdef#.-; MZ")

pub fn Film.track(self, property: Property, value_at: fn(Size) -> Text) -> Track {
  (values, times) = @keys(value_at)

  // Html takes no data in an animation's values, so they're checked here instead.
  if not values.bytes.all(byte => value_characters.has(byte)) { panic("only numbers are animated") }
  timing = "keyTimes='{times}' dur='{@seconds}s' calcMode='discrete' repeatCount='indefinite'"
  motion = markup.any_html("<{property.element} values='{values}' {timing}/>")
  Track { still: value_at(@still), motion }
}

// Shows the content only in the minutes from `start` up to `end`.
pub fn Film.during(self, start: Int, end: Int, content: Html) -> Html {
  shown = @track(:opacity, minute => if start <= minute < end { "1" } else { "0" })
  "<g opacity='{shown.still}'>{shown.motion}{content}</g>"
}
