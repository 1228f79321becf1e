# Notes

## Open questions about the spec
None.

## Rules that must always hold
1. Light never passes through a wall or a building, however thin, even on the glass.
2. Light never reflects from a mirror's back.
3. No mirror is turned past its limits, even to stow it.
4. A working chain is kept until it fails, or another beats it by the chosen margin.
5. The room is never left dark while some chain of at most `--max-mirrors` would work.
6. Lit and dark minutes add up to the whole day.
7. No beam passes through a mirror, however that's turned within its limits.
8. A mirror never takes light that it couldn't touch within its limits, beyond a millimetre or two.
9. The design that's chosen is within the budget, has every required mount, and has no two mirrors
   too close to swing.
10. No other design beats it, so a larger budget never does worse.
11. Running the scene with only a row's mirrors gives that row's figures, and for the last row the
    same timetable and animation.
12. A mirror is in place in every minute that it works.
13. In each of its stowed minutes, the animation shows a mirror at the Stow turn that's printed.
14. Apart from its two columns, the timetable is the same with `--stow` as without.
15. A run never destroys a file that isn't a picture.

## Other rules
- Without `--budget`, every mount is built. The timetable names the built mirrors that never work.
- A `cost` or a `required` that's out of range makes a bad scene, even without `--budget`. So does
  a cost that's written with a point or an exponent, such as `2.0`.
- With `--budget`, two mounts that are too close to swing are refused only if both are required.
  Every other check applies to every mount, built or not.
- A design is judged by the day that it would have as a scene of its own, with the same options and
  handovers. Unbuilt mounts neither work nor shade.
- Sun minutes add up each lit minute's light before it's rounded for the timetable. The sum is
  rounded to a tenth, halves up, before it's compared or printed.
- Designs that tie on lit minutes and sun minutes go to the lower cost, then to fewer mirrors, and
  then to the one whose mirrors come first in the scene.
- A bad scene is reported first, then required mounts that cost more than the budget, and then more
  than 50,000 designs. None of these prints a timetable or writes an SVG.
- No search, for a chain or for a design, settles for less than the best, however long it takes.
- A mirror that's at neither end of a stretch of beam stops the light that it would touch at some
  turn within its limits, with its front or its back, whether it's idle or at work elsewhere in the
  chain. That goes for direct sun too. One with no swivel shades just where it stands.
- The animation shows the beams that the timetable counts. The sunshine behind them, in the
  courtyard's air, is shaded by each mirror only as it stands in that minute.
- The day has 1,440 minutes. Those outside the sun's table are dark.
- A mirror's limits are angles only. It can reach any angle in its range within a minute.
- The margin is a percentage of the light that the working chain brings in at the window in that
  same minute. It's rounded to a hundredth of a percent.
- One chain has the job at a time, and only its light is counted. Direct sun competes as a chain
  with no mirrors, and is drawn in the room even when it doesn't have the job, or is too faint
  for the minute to count as lit.
- Among equally bright chains, a new job goes to the one with the fewest mirrors, and then to the one
  whose mirrors come first in the scene. A tie never takes the job from a working chain.
- A chain uses each mirror once. Each mirror aims exactly at the middle of the next, or of the
  window, or it isn't used.
- A beam has a width, so a shadow can dim it without ending it. Only the part that reaches the window
  is drawn.
- Sunlight is parallel, and as strong at dawn as at noon. The window's glass and the mirrors'
  brackets take none of it.
- A minute is judged by the sun at its start. The sun is down on the horizon, and from the last time
  in its table on.
- Lengths are rounded to millimetres, and a beam keeps a millimetre or two from every edge. It also
  avoids glass that has a wall within a millimetre behind it, as in a sharp corner of the room.
  That's about 6 mm of glass for a corner of 10°, and 5 cm for one of 1°.
- A scene is refused if the buildings' sides run within 1.5 mm of the glass, without being in line
  with it, for more than a fiftieth of the window and more than 5 mm.
- In judging whether a part with no thickness lies on the glass, a side counts as in line with the
  glass if both its ends are less than a millimetre off. That allows for rounding, if it slopes.
- Places are within 10 km of the origin, and a mirror is at least 1 cm wide.
- Without `--stow`, mirrors start the day at rest. An idle one stays put until 20 minutes before its
  next job, as it does with `--stow` between jobs that leave no stowed minute.
- With `--stow`, mirrors start the day in the stowed position, unless they work at 00:00. One whose
  first job is before 00:21 swings out evenly in the time that it has.
- The day doesn't wrap at midnight. Only that day's jobs decide which minutes are stowed, and a swing
  back that midnight cuts short keeps its usual pace.
- A stowing mirror swings within its limits, even if that's the long way round. If the angle is
  straight behind its rest, it turns counterclockwise. A Stow turn that would round to -180.0° is
  printed as 180.0°.
- The animation loops from 20 minutes before sunrise to 20 after sunset, so it leaves out the stowed
  minutes of the night. A viewer that can't animate shows the brightest minute.
- If the whole scene is too large for the main view, that shows the room, the mirrors and what's
  within a third of their span. It always holds every mirror, so a distant one makes the rest small.
- The close-up's scale, and the width of its lines and hatching, depend only on the room's size.
- A file that the SVG may not replace is reported before a bad scene. So is one that can't be read to
  see whether it's a picture. A link is judged by the name and contents of the file that it leads to.
