#!/bin/sh
# Plans 24 hours of sun down a shaft 79 m deep, where 100 mirrors can all see across to each other.
# Only long chains reach the bottom, so a search that tried every chain would never finish.
set -eu

mirrors=$(awk 'BEGIN {
  for (i = 0; i < 100; i++) {
    printf "%s{\"name\": \"m%d\", \"at\": [%s, %s], \"width\": 1, \"faces\": %d, \"swivel\": 90}",
      (i ? "," : ""), i, (i % 2 ? 0.6 : 7.4), 3 + i * 0.75, (i % 2 ? 0 : 180)
  }
}')

cat > shaft.json <<END
{
  "buildings": [
    {"name": "west", "outline": [[-5, 0], [0, 0], [0, 79], [-5, 79]]},
    {"name": "east", "outline": [[8, 0], [15, 0], [15, 79], [8, 79]]}
  ],
  "room": [[8, 0.5], [12, 0.5], [12, 2], [8, 2]],
  "window": [[8, 0.7], [8, 1.9]],
  "mirrors": [$mirrors],
  "sun": [{"time": "00:00", "angle": 1}, {"time": "24:00", "angle": 179}]
}
END

"$PROGRAM" shaft.json shaft.svg --max-mirrors 100 > timetable
grep -qx '1233 lit + 207 dark = 1440 minutes' timetable
tail -n 1 shaft.svg | grep -qx '</svg>'

"$PROGRAM" shaft.json stowed.svg --max-mirrors 100 --stow 270 > timetable
grep -qx '1233 lit + 207 dark = 1440 minutes' timetable
grep -Eq '^m97 .* never used +1440 +-90.0°$' timetable
tail -n 1 stowed.svg | grep -qx '</svg>'
