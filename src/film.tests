import ./handover { Policy }
import ./samples { yard }

test "a film runs from before sunrise to after sunset, and its still is the brightest minute" {
  film = Film(day.plan(yard([]), Policy { minimum: 1, margin: 0 }, 4), 30.0)
  expect film.start == 341 and film.end == 1100 and film.still > 1060
}

test "a day with no sun is shown whole" {
  film = Film(List.filled(minutes_per_day, day.Slot { sun: none, duty: none }), 30.0)
  expect film.start == 0 and film.end == minutes_per_day
}

test "a track has a key for each change" {
  film = Film { start: 10, end: 14, still: 11, seconds: 2.0 }
  expect film.during(11, 13, "<b/>").text()
    == "<g opacity='1'><animate attributeName='opacity' values='0;1;0' keyTimes='0;0.25;0.75' "
      + "dur='2s' calcMode='discrete' repeatCount='indefinite'/><b/></g>"
}
