fn degrees_at(path: Str, time: Str) -> F64? {
  minute = (Time.read(time) else panic("that's a time")).minutes
  bearing_at(json.decode<SunPath>(path), minute).map(angle => angles.in_degrees(angle))
}

test "the sun moves evenly between sightings, and is down outside them" {
  path = `[{"time":"8:00","angle":20},{"time":"10:00","angle":80},{"time":"11:00","angle":50}]`
  expect degrees_at(path, "07:59") is none
  expect degrees_at(path, "08:00") == 20.0
  expect degrees_at(path, "08:01") == 20.5
  expect degrees_at(path, "10:00") == 80.0
  expect degrees_at(path, "10:59") == 50.5
  expect degrees_at(path, "11:00") is none
}

test "the sun is down on and below either horizon" {
  path = `[{"time":"00:00","angle":-90},{"time":"24:00","angle":270}]`
  expect degrees_at(path, each("00:00", "06:00", "18:00", "23:59")) is none
  expect degrees_at(path, "06:01") == 0.25
  expect degrees_at(path, "17:59") == 179.75
}

test "a path has two or more times, in order" {
  path = each(
    `[]`,
    `[{"time":"08:00","angle":20}]`,
    `[{"time":"08:00","angle":20},{"time":"08:00","angle":30}]`,
    `[{"time":"09:00","angle":20},{"time":"08:00","angle":30}]`,
  )

  expect json.try_decode<SunPath>(path) is none
}

test "a time reads back as it's printed" (time: Time) { expect Time.read("{time}") == time }

test "what isn't a time is refused" {
  expect Time.read(each("", "12", "12:5", "12:60", "24:01", "-1:00", ":30", "12:00:00")) is none
}
