# Reviews

## 2027-01-07, at 2c31732
One bug, of speed. I saw no wrong light, chain, stow turn or choice of mounts, and no panic.

### Bug: one unused mirror turns a 0.2 s run into five minutes
**Input.** A ring of ordinary mirrors (0.9) over a roof, a light shaft, and three mirrors with narrow
swivels in a passage below it. I built the scene to strain the search, and none of the random ones
was slow. But it's a design that doesn't work yet, which is what an architect runs the tool to learn.
Save this as ring.py. Its argument is the number of mirrors in the ring, and there are four more.

    import json, math, sys
    n = int(sys.argv[1])
    def box(name, a, b, c, d): return {"name": name, "outline": [[a, b], [c, b], [c, d], [a, d]]}
    def mirror(name, x, y, width, faces, swivel):
        return {"name": name, "at": [x, y], "width": width, "faces": faces, "swivel": swivel}
    arc = [math.pi * (i + 0.5) / n for i in range(n)]
    print(json.dumps({
        "buildings": [box("house", 0, -4, 8, 10), box("ground", -14, -5, 8, -4), box("west", -14, -4, -8, 4),
                      box("over west", -14, 4, -6.4, 10), box("over east", -5.6, 4, 0, 10)],
        "room": [[0, 0.5], [6, 0.5], [6, 3], [0, 3]], "window": [[0, 1.5], [0, 2.5]],
        "mirrors": [mirror(f"t{i}", round(-6 + 14 * math.cos(a), 2), round(12 + 14 * math.sin(a), 2), 0.7, 0, 180)
                    for i, a in enumerate(arc)]
          + [mirror("top", -6, 19, 1, 0, 180), mirror("A", -6, 2, 1.4, 0, 22),
             mirror("B", -4.5, -2, 1.4, 65, 6), mirror("C", -1.5, -0.5, 1.4, 180, 10)],
        "sun": [{"time": "06:00", "angle": 0}, {"time": "18:00", "angle": 180}]}))

Then run `python3 ring.py 50 > ring.json` and `tmp/main ring.json day.svg`.

**Right answer.** `0 lit + 1440 dark`, within seconds. Without mirror C, which is never used, the
timetable is the same but for C's row, and takes 0.2 s.

**What it did.** It gave that timetable after 300 s, and printed nothing meanwhile. On four cores,
with up to four runs at once:

| Mirrors in all | Options | Time | Time without C |
|-|-|-|-|
| 54 | none | 300 s | 0.2 s |
| 44 | none | 141 s | 0.2 s |
| 24 | none | 43 s | |
| 20 | none | 16 s | |
| 20 | `--max-mirrors 9` | 155 s | |
| 20 | `--max-mirrors 10` | stopped after 420 s | 0.2 s |

NOTES.md lets a search take as long as it needs. But README.md warns only of raising `--max-mirrors`
"with 25 or more near-perfect mirrors", and this happens at the default, or with 20 ordinary ones.
Raising it is also the natural thing to try after "no chain works".

### For the owner to decide
- **A mirror that can't reach the stow angle may be left facing the sky.** With `faces` 60 and
  `swivel` 30, `--stow 270` leaves it facing 30° above the horizon, where it can still dazzle. The
  table counts it as stowed, and doesn't say that it fell short. This is NOTES.md's open question.
- **A bar across the middle of the glass is refused.** A 6 cm transom, drawn as a building that
  touches the window's middle, gets "the window opens into transom: draw the room out to its face".
  Moved 4 cm up or 2 mm out, it's accepted and just casts its shadow.
- **A shutter with no thickness is ignored if it's drawn exactly on the glass.** The room is lit
  through it, with no warning. Drawn 1 cm out, it leaves the room dark.
- **"No chain works" can hide a near miss,** since mirrors aim only at the middle. A fixed mirror
  that's 0.1° out is never used, nor is a narrow one with a rail in its line. You've settled this.
- **Nothing limits the number of mirrors.** A row of 500 takes 9 s, 1,000 take 54 s and 2,000 take six
  minutes. That's far more than a courtyard holds, so I don't count it as a bug.

### What I tried
- 855 random scenes of up to five mirrors, against a ray tracer of my own that tries every chain. It
  compared every 23rd minute's light, darkness and margin, to within 2.5 points of Light.
- Those and 1,612 more, from centimetres to kilometres across, with mirrors that touch and suns that
  come and go. From each SVG I checked limits, working turns, stow turns, even swings and holding
  still between close jobs, and I recounted Stowed. I also looked at the example in a browser.
- 25 choices of mounts, each against the scene with only the chosen mirrors, and those for minutes
  against every other set. Also 300 mounts with a budget for two (24 s), and 10,000 with one (3 s).
- The times of 8,000 random courtyards with up to 60 mirrors (none over 3 s), a grating of 500 bars
  (7 s) and an outline of 10,000 corners (3 s).
- The edges of `--stow` and other options, half turns, a job at 23:59, a day with no sun, a room with
  a 1° corner, and names with markup, emoji or 100,000 letters.
- Scenes that were cut short, doubled or piped in, and saving the SVG over the scene by a link, through
  a dangling link, to a folder and to a full disk.
