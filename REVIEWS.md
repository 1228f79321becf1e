# Reviews

## 2027-01-07, at 2c31732
One bug, of speed. I saw no wrong light, chain, stow turn or choice of mounts, and no panic.

### Bug: one unused mirror turns a 0.2 s run into five minutes
**Input.** A ring of ordinary mirrors (0.9) over a roof, a light shaft, and three mirrors with narrow
swivels in a passage below it. I built the scene to strain the search, and none of the random ones
was slow. But it's a design that doesn't work yet, which is what an architect runs the tool to learn.
Save this as ring.py. Its argument is the number of mirrors in the ring, and there are four more.

    import json, math, sys
    n = int(sys.argv[1])
    def box(name, a, b, c, d): return {"name": name, "outline": [[a, b], [c, b], [c, d], [a, d]]}
    def mirror(name, x, y, width, faces, swivel):
        return {"name": name, "at": [x, y], "width": width, "faces": faces, "swivel": swivel}
    arc = [math.pi * (i + 0.5) / n for i in range(n)]
    print(json.dumps({
        "buildings": [box("house", 0, -4, 8, 10), box("ground", -14, -5, 8, -4), box("west", -14, -4, -8, 4),
                      box("over west", -14, 4, -6.4, 10), box("over east", -5.6, 4, 0, 10)],
        "room": [[0, 0.5], [6, 0.5], [6, 3], [0, 3]], "window": [[0, 1.5], [0, 2.5]],
        "mirrors": [mirror(f"t{i}", round(-6 + 14 * math.cos(a), 2), round(12 + 14 * math.sin(a), 2), 0.7, 0, 180)
                    for i, a in enumerate(arc)]
          + [mirror("top", -6, 19, 1, 0, 180), mirror("A", -6, 2, 1.4, 0, 22),
             mirror("B", -4.5, -2, 1.4, 65, 6), mirror("C", -1.5, -0.5, 1.4, 180, 10)],
        "sun": [{"time": "06:00", "angle": 0}, {"time": "18:00", "angle": 180}]}))

Then run `python3 ring.py 50 > ring.json` and `tmp/main ring.json day.svg`.

**Right answer.** `0 lit + 1440 dark`, within seconds. Without mirror C, which is never used, the
timetable is the same but for C's row, and takes 0.2 s.

**What it did.** It gave that timetable after 300 s, and printed nothing meanwhile. On four cores,
with up to four runs at once:

| Mirrors in all | Options | Time | Time without C |
|-|-|-|-|
| 54 | none | 300 s | 0.2 s |
| 44 | none | 141 s | 0.2 s |
| 24 | none | 43 s | |
| 20 | none | 16 s | |
| 20 | `--max-mirrors 9` | 155 s | |
| 20 | `--max-mirrors 10` | stopped after 420 s | 0.2 s |

NOTES.md lets a search take as long as it needs. But README.md warns only of raising `--max-mirrors`
"with 25 or more near-perfect mirrors", and this happens at the default, or with 20 ordinary ones.
Raising it is also the natural thing to try after "no chain works".

### For the owner to decide
- **A mirror that can't reach the stow angle may be left facing the sky.** With `faces` 60 and
  `swivel` 30, `--stow 270` leaves it facing 30° above the horizon, where it can still dazzle. The
  table counts it as stowed, and doesn't say that it fell short. This is NOTES.md's open question.
- **A bar across the middle of the glass is refused.** A 6 cm transom, drawn as a building that
  touches the window's middle, gets "the window opens into transom: draw the room out to its face".
  Moved 4 cm up or 2 mm out, it's accepted and just casts its shadow.
- **A shutter with no thickness is ignored if it's drawn exactly on the glass.** The room is lit
  through it, with no warning. Drawn 1 cm out, it leaves the room dark.
- **"No chain works" can hide a near miss,** since mirrors aim only at the middle. A fixed mirror
  that's 0.1° out is never used, nor is a narrow one with a rail in its line. You've settled this.
- **Nothing limits the number of mirrors.** A row of 500 takes 9 s, 1,000 take 54 s and 2,000 take six
  minutes. That's far more than a courtyard holds, so I don't count it as a bug.

### What I tried
- 855 random scenes of up to five mirrors, against a ray tracer of my own that tries every chain. It
  compared every 23rd minute's light, darkness and margin, to within 2.5 points of Light.
- Those and 1,612 more, from centimetres to kilometres across, with mirrors that touch and suns that
  come and go. From each SVG I checked limits, working turns, stow turns, even swings and holding
  still between close jobs, and I recounted Stowed. I also looked at the example in a browser.
- 25 choices of mounts, each against the scene with only the chosen mirrors, and those for minutes
  against every other set. Also 300 mounts with a budget for two (24 s), and 10,000 with one (3 s).
- The times of 8,000 random courtyards with up to 60 mirrors (none over 3 s), a grating of 500 bars
  (7 s) and an outline of 10,000 corners (3 s).
- The edges of `--stow` and other options, half turns, a job at 23:59, a day with no sun, a room with
  a 1° corner, and names with markup, emoji or 100,000 letters.
- Scenes that were cut short, doubled or piped in, and saving the SVG over the scene by a link, through
  a dangling link, to a folder and to a full disk.

## 2027-01-07, second review, at f8e2d55
Two small bugs, both in the picture as Chromium shows it. I saw no wrong timetable or choice of mounts,
and no panic. The code hasn't changed since the first review, so its bug is still open.

### Bug 1: a distant hill spoils the close-up of the room
**Input.** Add a hill to the `buildings` of examples/courtyard.json, as an architect would to allow for
the skyline. It's within the 10 km that NOTES.md allows. Run it with no options, and open the SVG.

    {"name": "hill", "outline": [[4000, 0], [5000, 500], [5000, 0]]}

**Right answer.** At 10:06 the close-up looks as it does without the hill, with a thin pane and the beam
coming in through it. The room, the chain and the close-up's scale are all the same.

**What it did.** The window is drawn as a solid blue slab that reaches over 6 m into the 8 m room. It
hides half of the beam, which seems to start from the slab's underside. The light well outside is solid
gray like the walls, so no light is seen to arrive. With the hill at 2 km the slab reaches 2.5 m in, and
at 300 m the pane is already 0.8 m thick. The timetable isn't affected.

### Bug 2: with Hebrew names, the chains are shown backward
**Input.** In examples/courtyard.json, rename eave to `מרזב`, parapet to `מעקה`, mast to `תורן`, relay to
`ממסר` and yard to `חצר`. Run it with no options, and open the SVG.

**Right answer.** The arrows follow the light. At 10:06 they lead from eave to relay to yard.

**What it did.** The names run from right to left, but the arrows still point right. So the caption
shows yard → relay → eave, against the beam that's drawn beside it. Every chain of two or more mirrors
in the legend is backward too.

### For the owner to decide
- **A distant building shrinks the courtyard to a dot.** With the hill above, the main view is nearly
  all sky. The courtyard is about 4 pixels wide, under a heap of names, and no mirror can be seen to
  turn. At 300 m it's about 65 pixels. No option frames the view.
- **`--for light` doesn't count a mirror's light on top of direct sun.** Take a 1 m skylight under a sun
  that goes from 60° to 80°, and a 2 m mirror that's 4 m up and 2 m to the left. Direct sun brings 86% to
  98%. By my model the mirror would add 80% to 56% more, but it's "Not built". NOTES.md counts one chain
  at a time, but README.md's account of sun minutes doesn't warn of that.
- **Naming two scenes destroys the second.** `tmp/main a.json b.json`, as `tmp/main *.json` might give,
  replaces b.json with the SVG and exits with 0. NOTES.md lets the SVG replace any file but the scene.
- **Louvres that touch the glass are refused.** Ten thin slats at 45°, each with its tip on the example's
  window, get "a wall covers the window: make the window's ends corners of it". That advice doesn't fit.
  Eight are accepted, and so are ten that stand 2 mm out. This follows from NOTES.md's fiftieth.
- **A finely drawn roof makes a very large SVG:** 8 MB for 1,000 corners, and 75 MB for 10,000.
  Chromium still showed both.

### What I tried
- 621 scenes of 6 to 11 mirrors on a half-metre grid, so that things line up, touch and tie. They had
  skylights, bay, sloping and corner windows, and suns that turn back or are up at midnight. I compared
  every minute with a model of my own that tries every chain, to within 2.2 mm at each edge: the light,
  the darkness, the margin and the reason for each handover. The longest chain had seven mirrors.
- 1,003 budgets over seven mounts, mostly `--for light`, with required mounts, alternatives for one spot
  and `--stow`. I compared every row with running each set by itself, and the last row's timetable and
  SVG byte for byte. Another 199 were rightly refused.
- About 51,000 such scenes for panics and malformed SVG, shrunk up to 50 times or enlarged up to 500,
  with corners a millimetre off and suns that graze a wall or the horizon.
- Chromium's own playback of every minute of four animations, with `--seconds` from 0.1 to 86,400. Its
  clock, captions, beams and stow turns agreed with the timetable. I also looked at a scene that's
  9.9 km from the origin. I couldn't judge Japanese names, for want of a font.
- Twenty mounts and a budget for four, with a grating (6 s) or a roof of 1,000 corners (16 s).
- Scenes with a byte order mark, CRLF, UTF-16, a repeated key, a null, or invisible characters in names.
  Saving to a named pipe, to standard output, to a private file and to a hard link of the scene.
