# Notes

## Open questions about the spec
- **Are all the "possible" mounts built?** We assume so. Each mirror shades other beams over its
  whole swing, even when it's idle. The timetable names the mirrors that never work, so that the
  architect can take them out and run again.
- **Is "the whole day" 24 hours, or the hours of sun?** We take all 1,440 minutes. Those outside the
  sun's table are dark.
- **Do a mirror's "limits" include its speed?** We take them as angles only. A mirror can reach any
  angle in its range from one minute to the next.
- **What does the margin measure?** The light that comes in at the window, as a percentage of what
  the working chain brings in that same minute.

## Rules that must always hold
1. Light never passes through a wall.
2. Light never reflects from a mirror's back.
3. No mirror is turned past its limits.
4. A working chain is kept until it fails, or another beats it by the chosen margin.
5. The room is never left dark while some chain would work.
6. Lit and dark minutes add up to the whole day.
