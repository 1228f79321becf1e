# Sunlight Into the Basement

This command helps an architect bring daylight down a narrow courtyard to a dark room, by mirrors
that swivel as the sun moves. You give it a cross-section of the buildings, the sun's path, the
window and the places where mirrors could go. It plans the day a minute at a time, prints a
timetable of lit and dark minutes, and saves an animation of the beams.

A *mount* is a place where a mirror could go, together with that mirror's size and how far it can
turn. Every mount gets its mirror unless you [set a budget](#choosing-mounts).

A *chain* is the mirrors that pass sunlight to the window, in order. Each is used once, and aims
exactly at the middle of the next, or of the window. Direct sun counts as a chain with no mirrors.
One chain has the job at a time, and keeps it until it fails or another is brighter by a margin.

## Planning a day
Build the program, and run it on the example courtyard:

    stet build
    tmp/main examples/courtyard.json day.svg

The timetable has a row for each spell of light or dark. A table of each mirror's work follows it.

    From   To     Minutes  Room  Light           Chain                  Handover
    00:00  06:01      361  dark                  night
    06:01  09:09      188  lit   49.4%           mast → parapet → yard
    09:09  11:15      126  lit   40.9% to 45.3%  eave → relay → yard    the last chain failed
    11:15  11:50       35  lit   36.8% to 59.5%  yard                   brighter by the margin
    …
    658 lit + 782 dark = 1440 minutes

So from 06:01, the mirror named `mast` catches the sun and sends it to `parapet`, which sends it to
`yard`, which sends it in at the window. Light is a percentage of what the sun would bring if it
shone squarely on the whole window.

Open day.svg in a browser to watch the day. Its main view holds the room and every built mirror, and
together they span at least a third of its width or its height. Buildings that don't fit are cut off
or left out, and still cast shadows. Its captions and legend show each chain from left to right,
whatever the scripts of the names.

| Option | Default | Meaning |
|-|-|-|
| `--margin PERCENT` | 10 | A rival takes over when it's at least this much brighter than the working chain. |
| `--min-light PERCENT` | 2 | A chain works if it brings at least this much light. |
| `--max-mirrors N` | 8 | Longer chains aren't tried, even when "no chain works". Raising it [can be slow](#what-can-be-slow). |
| `--seconds N` | 40 | The animation takes this long. |
| `--budget N` | none | Only the best mounts that cost at most N in all are built. N is from 0 to 1,000,000,000. |
| `--for GOAL` | `minutes` | The budget buys the most lit `minutes`, or the most `light`. This needs `--budget`. |
| `--stow ANGLE` | none | Idle mirrors turn to face this way, from -360 to 360. Both 270 and -90 are down. |

The animation replaces a file only if that's empty, begins with `<svg` or has a name that ends in
`.svg`, in either case of letters. It never replaces the scene. It can also go to a pipe, a device or
/dev/stdout.

The command exits with 1 for a bad scene or a budget that it refuses, 2 for a bad command line or a
file that it can't read or won't replace, and 3 if it can't write.

## Describing a scene
A scene is a JSON file, like [examples/courtyard.json](examples/courtyard.json). Places are `[x, y]`
in metres, with y upward. Angles are in degrees: 0 is to the right, 90 is up and 180 is to the left.

| Field | What it holds |
|-|-|
| `title` | This heads the timetable and the picture, and may be left out. |
| `buildings` | Each has a `name` and an `outline` of corners. They may overlap. Draw the ground as one. |
| `room` | This is an outline, which is hollowed out of the buildings. |
| `window` | Give its two ends, on a side of the room that meets the open air. If it slopes, make them corners of the room and of one building. |
| `mirrors` | These are the mounts. Each has a `name`, a pivot `at`, a `width`, the way it `faces` at rest, how far it can `swivel` to either side, and a `reflectivity` (0.9 if left out). |
| `sun` | This table has two or more rows of `time` and `angle`, in order. The sun moves evenly between them. |

A mirror needs a clear circle as wide as itself, and shades other beams wherever it can swing to.

## Choosing mounts
List every place where a mirror could go, even several alternatives for one spot. Give each a whole
`cost` from 1 to 1,000,000 (1 if left out), mark those that have to be built `"required": true`, and
set a budget:

    tmp/main examples/courtyard.json day.svg --budget 3

The timetable and the animation are those of the chosen mirrors alone. A table follows, with what
each budget up to yours would buy. Its last row is the one that's built:

    Cost  Lit  Sun minutes  Build
       0   42         11.0  nothing
       1  390        115.8  mast
       2  535        136.0  eave, parapet
       3  653        261.2  parapet, mast, yard

    Not built: eave, relay

Each row is a *design*: a set of mounts that's within the budget, has every required one, and has no
two too close to swing. Its *sun minutes* are the Light of its lit minutes added up, so 60 minutes at
50% make 30.0. `--for minutes` chooses the most lit minutes and then the most sun minutes, and
`--for light` swaps those. Other ties go to the lower cost, then to fewer mirrors, and then to those
that come first in the scene. A budget is refused if the required mounts cost more.

## Stowing idle mirrors
An idle mirror stays where its last job left it, unless you give it a way to face:

    tmp/main examples/courtyard.json day.svg --stow 270

A mirror is *stowed* in each minute that's more than 20 minutes from all of its work that day. It
starts the day in that position, swings evenly out in the 20 minutes before a job, and swings back in
the 20 after, unless its next job is too soon to leave a stowed minute. The table of mirrors lists
every one that's built, used or not. It gains each one's stowed minutes, and its turn from rest when
it's stowed:

    Mirror   Minutes   Limit  Turned           Stowed  Stow turn
    eave         314  ±35.0°  -31.5° to 24.6°    1011     -35.0°
    parapet      476  ±40.0°  -39.9° to 23.5°     855      40.0°
    mast         188  ±25.0°  4.8° to 24.9°      1212     -25.0°
    relay        147  ±30.0°  10.4°              1218      30.0°
    yard         658  ±20.0°  -3.5° to 9.3°       713     -20.0°

**A mirror that can't turn that far stops at its nearer limit,** and still counts as stowed. All five
do that here. To face down, they'd need a larger `swivel`. Stowing changes no chain, no light and no
choice of mounts, since a mirror shades beams wherever it can swing to.

## Limits
- **One chain's light is counted at a time.** A mirror's light is never added to direct sun, so
  `--for light` won't buy a mirror to top it up.
- **Minutes outside the sun's table are "night",** however high the sun is where the table starts or
  ends. Give the table from sunrise to sunset if you want the whole day.
- **Some things that touch the glass are refused.** A bar that touches its middle is refused, and so
  are many sloping louvres that touch it, and a part with no thickness that lies along it. Draw them
  2 mm out, and they just shade. [NOTES.md](NOTES.md#the-scene) has the exact rule.
- **A budget may allow at most 50,000 designs,** because every one is tried. More are refused before
  any day is planned.
- **Detailed outlines make large pictures.** A roof of 1,000 corners makes an SVG of about 8 MB.

### What can be slow
The search never settles for less than the best chain, so no time is guaranteed. With the default
options, 60 mirrors usually take under a second, whether or not any chain works. The cases below take
longer, though a fast machine can be two or three times quicker than this.
- **Long chains are slow among dozens of mirrors that can pass light to and fro.** With
  `--max-mirrors` at 20 or more, ordinary mirrors have taken a few seconds, and near-perfect ones
  (0.98 or more) can take minutes or much longer.
- **Rails, slats and wires cut the beams into many strips.** A few hundred take a second or two, and
  even a few dozen make long chains several times slower to search.
- **Twice as many mirrors take up to eight times as long.** A row of 1,000 takes about 35 seconds.
- **A budget plans the day again for every design.** In the example courtyard, on four cores, twenty
  mounts with a budget for four (6,196 designs) take about 6 seconds, and 50,000 designs about two
  minutes. Even refusing a scene of 50,000 mounts takes about 5 seconds.

## What's proved, and what's only tested
In short, the rules for aiming mirrors, handing the job over, adding up the day and choosing mounts
are proved. Finding the brightest chain and measuring its light are only tested, and so are reading
your scene and showing you the results. `stet prove` checks the proofs, and `stet test --scripts` runs
the tests.

These rules are **proved** of the planning and the saving, for every scene:
- A mirror is aimed within its limits, with the light arriving and leaving at its front, at equal
  angles. A target is out of its reach only when no such turn would send the light exactly that way.
- No chain uses a mirror twice.
- Given its jobs, a mirror stays within its limits all day, and is in place whenever it works.
- A stow turn faces as near to the angle as the limits allow. Given its jobs, a mirror is at that turn
  in each stowed minute, and at 00:00 unless it's working. Its stowed minutes are counted exactly.
- A mirror's shadow is worked out for the turn, within its limits, that's squarest to the beam.
- The walls follow the outlines, rounded to millimetres, with no gap but the window.
- Among the chains that the search finds, a working one is kept exactly until it fails or is beaten by
  the margin. A new one is the brightest, and the reason recorded is the true one. A minute of
  daylight is dark only if none of them works, and the night is always dark.
- The lit total counts the minutes in which a chain has the job, and with the dark total it makes
  1,440. The timetable's rows cover the day with no gap or overlap.
- Each row of a budget's table is a design, and costs what it says. It costs more than the row before
  and beats it, and is the best that can be had for less than the next row costs. No design beats the
  last row, even on a tie-break, so a larger budget never does worse. A budget is refused as too small
  just when the required mounts cost more.
- A design's figures count the same light, minute by minute, as a timetable planned for just its
  mirrors. Its sun minutes are rounded to a tenth, halves up.
- Saving the animation is the only way that the program changes a file, and it saves only if its
  latest look at the destination found no objection.

The beam of each lit minute in the timetable is **checked on every run,** in exact arithmetic, and the
program would stop rather than use one that failed. It's proved that the beam is traced for that
minute's chain and sun, and that one which passes:
- touches no wall;
- touches no mirror, however that's turned within its limits, except the ones that each straight
  stretch runs between;
- lands on the front of each mirror in its chain, leaves from the same place, and doesn't stray behind
  that mirror, all to within a millimetre.

The rest is **only tested,** including the work that those proofs take as given:

| Job | How it's tested |
|-|-|
| Finding the brightest chain, and breaking ties | Whole days are compared, minute by minute, with a model that tries every chain. It shares the optics of one stretch and one mirror with the program, but not the search or the handover rule. |
| Placing the sun and the targets, and measuring light and shadow | Beams are compared with a plain ray tracer. A mirror must take the light that it could touch, and at most 2 mm more (3 mm on generated sites). More may be lost where a wall is within a millimetre of the glass. |
| Giving the checks the whole beam, and each mirror's true facing and limits | Beams are compared with the scene as it was given. They must start beyond the buildings, end on the window, be as wide as their Light implies, and never stop the program. The other rows of a budget's table get no check of their beams. |
| Reading the scene and the options, adding no stray walls, and refusing what can't be built | Good and bad scenes are tried, with mirrors that are too close, things on the glass, and designs on both sides of 50,000. |
| Making the scene for a design | Choices among up to seven mounts are compared with a model that writes each set out as a scene of its own, and plans that. |
| Picking out each mirror's jobs, swinging it between them, printing and drawing | The animation is played back from the SVG's text. Each frame must agree with the walls, the mirrors' limits and the printed timetable. Runs with `--stow` must print the same as those without, but for the two columns. |
| Laying out the picture | Its views are read back with a hill of any size at any distance. The order of a chain's names is judged by a model of a viewer, and not in a browser. |
| Telling a picture from any other file, and saving to the path that was looked at | The command is run on files, links, pipes and devices. |
| Being fast enough | The search is run among rails and in deep cellars, and a script times the twenty mounts. |

The generated sites have windows that face left, right and up or that slope, overlapping buildings,
jagged rooms, mirrors that nearly touch, yards full of rails, and shafts that take seven mirrors to
get down. They range from a few metres across to a few kilometres.
