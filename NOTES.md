# Notes

## Open questions about the spec
None.

## Rules that must always hold
1. Light never passes through a wall or a building, however thin, even on the glass.
2. Light never reflects from a mirror's back.
3. No mirror is turned past its limits, even to stow it, and each is in place whenever it works.
4. A mirror that's at neither end of a stretch of beam, whether idle or at work, stops all the light
   that its front or back could touch at some turn within its limits. That goes for direct sun too.
   It takes no other light, beyond a millimetre or two.
5. A working chain is kept until it fails, or another beats it by the chosen margin.
6. The room is never left dark while some chain of at most `--max-mirrors` would work.
7. Lit and dark minutes add up to the whole day.
8. The chosen design is within the budget, has every required mount, and has no two mirrors too
   close to swing. No other design beats it, so a larger budget never does worse.
9. Running the scene with only a row's mirrors, and the same options, gives that row's figures. For
   the last row it gives the same timetable and animation. So unbuilt mounts neither work nor shade.
10. Stowing changes nothing in the timetable but its two columns. In each of its stowed minutes, the
    animation shows a mirror at the Stow turn that's printed.
11. A run never destroys a file that isn't a picture.

## Other rules
These are the ones that neither SPEC.md nor README.md gives.

### The scene
- Lengths are rounded to millimetres. Places are within 10 km of the origin, and a mirror is at least
  1 cm wide.
- A `cost` or a `required` that's out of range makes a bad scene, even without `--budget`. So does
  a cost that's written with a point or an exponent, such as `2.0`.
- With `--budget`, two mounts that are too close to swing are refused only if both are required.
  Every other check applies to every mount, built or not.
- A building may touch the glass, but the scene is refused in three cases. A building covers the
  point 1 mm outside the window's middle. Or a part with no thickness lies along the glass, which a
  side does if both its ends are less than 1 mm off the window's line. Or sides that aren't in line
  with the glass run within 1.5 mm of it, for more than a fiftieth of the window and more than 5 mm.

### Light
- A minute is judged by the sun at its start. The sun is down on the horizon, and from the last time
  in its table on.
- Sunlight is parallel, and as strong at dawn as at noon. The window's glass and the mirrors'
  brackets take none of it.
- A beam has a width, so a shadow can dim it without ending it. It keeps a millimetre or two from
  every edge. It also avoids glass that has a wall within a millimetre behind it, as in a sharp
  corner of the room. That's about 6 mm of glass for a corner of 10°, and 5 cm for one of 1°.
- The margin is a percentage of the light that the working chain brings in at the window in that
  same minute. It's rounded to a hundredth of a percent.
- Among equally bright chains, a new job goes to the one with the fewest mirrors, and then to the one
  whose mirrors come first in the scene. A tie never takes the job from a working chain.
- Sun minutes add up each minute's light before it's rounded for the timetable. Designs are compared
  by the rounded sum that's printed.

### How mirrors move
- A mirror's limits are angles only. It can reach any angle in its range within a minute.
- Without `--stow`, a mirror starts the day at rest. An idle one stays put until 20 minutes before its
  next job, as it does with `--stow` between jobs that leave no stowed minute.
- Stowing doesn't wrap at midnight. A mirror whose first job is before 00:21 swings out evenly in the
  time that it has, and a swing back that midnight cuts short keeps its usual pace.
- A stowing mirror swings within its limits, even if that's the long way round. If the angle is
  straight behind its rest, it turns counterclockwise. A Stow turn that would round to -180.0° is
  printed as 180.0°.

### The animation
- It loops from 20 minutes before sunrise to 20 after sunset, so it leaves out the stowed minutes of
  the night. A viewer that can't animate shows the brightest minute.
- It shows the beams that the timetable counts, and only the part of each that reaches the window.
  Direct sun is drawn in the room even when it doesn't have the job, or is too faint to count.
- The sunshine in the courtyard's air is shaded by each mirror only as it stands in that minute.
- If the whole scene is too large for the main view, that shows the room, the mirrors and what's
  within a third of their span. It always holds every mirror, so a distant one makes the rest small.
- The close-up's scale, and the width of its lines and hatching, depend only on the room's size.

### Refusals
- A file that the SVG may not replace is reported first, and so is one that can't be read to see
  whether it's a picture. Then comes a bad scene, then required mounts that cost more than the budget,
  and then too many designs. None of these prints a timetable or writes an SVG.
- A link is judged by the name and contents of the file that it leads to.
