# Notes

## Open questions about the spec
- **May a mirror aim off the middle?** Today it aims exactly at the middle of the next mirror, or of
  the window, or it isn't used. So a fixed mirror that's 0.1° out leaves the room dark, though its
  whole beam would enter. So does a narrow beam with a rail across the window's middle, though a
  nudge would clear it. Allowing other aims would light more minutes, but needs a larger search.
- **Should "no chain works" mean no chain of any length?** Today it means none within
  `--max-mirrors`, and the timetable doesn't say when a longer one would work. In a shaft of 100
  mirrors, the default of 8 gives 605 lit minutes, and no limit gives 609.
- **Should a search that's taking too long settle for less?** Today it always finds the brightest
  chain. With 30 perfect mirrors and `--max-mirrors 100`, it hadn't finished after 40 s. It could
  stop at the best so far and say so, but rules 4 and 5 would then be approximate.

## Rules that must always hold
1. Light never passes through a wall.
2. Light never reflects from a mirror's back.
3. No mirror is turned past its limits.
4. A working chain is kept until it fails, or another beats it by the chosen margin.
5. The room is never left dark while some chain would work.
6. Lit and dark minutes add up to the whole day.
7. No beam passes through a mirror, however that's turned within its limits.
8. A mirror never takes light that it couldn't touch within its limits, beyond a millimetre or two.

## Other rules
- Every mount is built. The timetable names the mirrors that never work, so that the architect can
  take them out and run again.
- A mirror that's at neither end of a stretch of beam stops the light that it would touch at some
  turn within its limits, with its front or its back, whether it's idle or at work elsewhere in the
  chain. That goes for direct sun too. One with no swivel shades just where it stands.
- The animation shows the beams that the timetable counts. The sunshine behind them, in the
  courtyard's air, is shaded by each mirror only as it stands in that minute.
- The day has 1,440 minutes. Those outside the sun's table are dark.
- A mirror's limits are angles only. It can reach any angle in its range within a minute.
- The margin is a percentage of the light that the working chain brings in at the window in that
  same minute. It's rounded to a hundredth of a percent.
- One chain has the job at a time, and only its light is counted. Direct sun competes as a chain
  with no mirrors, and is drawn in the room even when it doesn't have the job, or is too faint
  for the minute to count as lit.
- Among equally bright chains, a new job goes to the one with the fewest mirrors, and then to the one
  whose mirrors come first in the scene. A tie never takes the job from a working chain.
- A chain uses each mirror once. Each mirror aims at the middle of the next, or of the window.
- A beam has a width, so a shadow can dim it without ending it. Only the part that reaches the window
  is drawn.
- Sunlight is parallel, and as strong at dawn as at noon. The window's glass and the mirrors'
  brackets take none of it.
- A minute is judged by the sun at its start. The sun is down on the horizon, and from the last time
  in its table on.
- Lengths are rounded to millimetres, and a beam keeps a millimetre or two from every edge. It also
  avoids glass that has a wall within a millimetre behind it, as in a sharp corner of the room.
  That's about 6 mm of glass for a corner of 10°, and 5 cm for one of 1°.
- A scene is refused if the buildings' sides run within 1.5 mm of the glass, without being in line
  with it, for more than a fiftieth of the window and more than 5 mm.
- Places are within 10 km of the origin, and a mirror is at least 1 cm wide.
- Mirrors start the day at rest. An idle one stays put until 20 minutes before its next job.
- The animation loops from 20 minutes before sunrise to 20 after sunset. A viewer that can't animate
  shows the brightest minute.
- The SVG may replace any file but the scene.
