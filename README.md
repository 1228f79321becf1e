# Sunlight Into the Basement

Plans a day for swiveling mirrors that relay sunlight down a courtyard to a dark room. From a
cross-section it finds the chains of mirrors that work, hands the job between them as shadows move,
saves an animated SVG and prints a timetable.

    stet build
    tmp/main examples/courtyard.json day.svg

Open day.svg in a browser. The timetable has a row for each spell, and then each mirror's work:

    From   To     Minutes  Room  Light           Chain                  Handover
    00:00  06:01      361  dark                  night
    06:01  09:09      188  lit   49.4%           mast → parapet → yard
    09:09  11:15      126  lit   40.9% to 45.3%  eave → relay → yard    the last chain failed
    11:15  11:50       35  lit   36.8% to 59.5%  yard                   brighter by the margin
    …
    658 lit + 782 dark = 1440 minutes

Light is a percentage of what the sun would bring if it shone squarely on the whole window.

Each mirror of a chain aims exactly at the middle of the next, or of the window. Direct sun competes
as a chain with no mirrors, and only the light of the chain that has the job is counted. Minutes
outside the sun's table are "night".

The picture's main view holds the room and every built mirror, and together they span at least a third
of its width or its height. Buildings that don't fit are cut off or left out, and still cast shadows.
Its captions and legend show each chain from left to right, whatever the scripts of the names.

| Option | Default | Meaning |
|-|-|-|
| `--margin PERCENT` | 10 | A rival takes over when it's at least this much brighter than the working chain. |
| `--min-light PERCENT` | 2 | A chain works if it brings at least this much light. |
| `--max-mirrors N` | 8 | The longest chain. Longer ones aren't tried, even when "no chain works". Raising it [can be slow](#what-can-be-slow). |
| `--seconds N` | 40 | How long the animation takes. |
| `--budget N` | none | Build only the best mounts that cost at most N in all, from 0 to 1,000,000,000. Without it, every mount is built. |
| `--for GOAL` | `minutes` | What the budget buys the most of: lit `minutes`, or `light`. It needs `--budget`. |
| `--stow ANGLE` | none | Turn idle mirrors to face this way, from -360 to 360, as far as their limits allow. Both 270 and -90 are down. |

The animation replaces a file only if that's empty, begins with `<svg` or has a name that ends in
`.svg`, in either case of letters. It never replaces the scene. It can also go to a pipe, a device or
/dev/stdout.

It exits with 1 for a bad scene or a budget that it refuses, 2 for a bad command line or a file that
it can't read or won't replace, and 3 if it can't write.

## Choosing mounts
List every place where a mirror could go, even several alternatives for one spot. Give each a `cost`,
mark those that have to be built `"required": true`, and set a budget:

    tmp/main examples/courtyard.json day.svg --budget 3

The timetable and the animation are those of the chosen mirrors alone. A table follows, with each
design that some budget up to yours would choose. Its last row is the one that's built:

    Cost  Lit  Sun minutes  Build
       0   42         11.0  nothing
       1  390        115.8  mast
       2  535        136.0  eave, parapet
       3  653        261.2  parapet, mast, yard

    Not built: eave, relay

A *design* is a set of mounts that's within the budget, has every required one, and has no two too
close to swing. Its *sun minutes* are the Light of its lit minutes added up: 60 minutes at 50% make
30.0. `--for minutes` chooses the most lit minutes and then the most sun minutes, and `--for light`
swaps those. Other ties go to the lower cost, then to fewer mirrors, and then to those that come
first in the scene.

Every design is tried, so **the limit is 50,000 designs**. More are refused at once, and so are
required mounts that cost more than the budget. In the example courtyard, on four cores, twenty
mounts with a budget for four (6,196 designs) take about 6 seconds, and 50,000 designs about two
minutes.

## Stowing idle mirrors
An idle mirror stays where its last job left it, unless you give it a way to face:

    tmp/main examples/courtyard.json day.svg --stow 270

A mirror is *stowed* in each minute that's more than 20 minutes from all of its work that day. It
starts the day in that position, swings evenly out in the 20 minutes before a job, and swings back in
the 20 after, unless its next job is too soon to leave a stowed minute. The table of mirrors gains
its stowed minutes, and its turn from rest when it's stowed:

    Mirror   Minutes   Limit  Turned           Stowed  Stow turn
    eave         314  ±35.0°  -31.5° to 24.6°    1011     -35.0°
    parapet      476  ±40.0°  -39.9° to 23.5°     855      40.0°
    mast         188  ±25.0°  4.8° to 24.9°      1212     -25.0°
    relay        147  ±30.0°  10.4°              1218      30.0°
    yard         658  ±20.0°  -3.5° to 9.3°       713     -20.0°

**A mirror that can't turn that far stops at its nearer limit,** and still counts as stowed. All five
do that here. To face down, they'd need a larger `swivel`. Stowing changes no chain, no light and no
choice of mounts, since a mirror shades beams wherever it can swing to.

## The scene
A JSON file, like [examples/courtyard.json](examples/courtyard.json). Places are `[x, y]` in metres,
with y upward. Angles are in degrees: 0 is to the right, 90 is up and 180 is to the left.

| Field | What it holds |
|-|-|
| `title` | Optional. |
| `buildings` | Each has a `name` and an `outline` of corners. They may overlap. Draw the ground as one. A part with no thickness shades like any other, but is refused if it lies along the glass. |
| `room` | An outline, which is hollowed out of the buildings. |
| `window` | Its two ends, on a side of the room that meets the open air. If it slopes, make them corners of the room and of one building. |
| `mirrors` | Each has a `name`, a pivot `at`, a `width`, the way it `faces` at rest, how far it can `swivel` to either side, and a `reflectivity` (0.9 if left out). It needs a clear circle as wide as itself, and shades other beams wherever it can swing to. For `--budget`, it may have a whole `cost` from 1 to 1,000,000 (1 if left out), and be `required` (false if left out). |
| `sun` | Two or more of `time` and `angle`, in order. The sun moves evenly between them. |

## What can be slow
The search never settles for less than the best chain, so no time is guaranteed. With the default
options, 60 mirrors usually take under a second, whether or not any chain works. These take longer:
- **A raised `--max-mirrors`, with dozens of mirrors that can pass light to and fro.** A chain can't
  come back to a mirror. That's quickly allowed for if the best ways would come back to just a few,
  but each further one can double the work. With `--max-mirrors` at 20 or more, ordinary mirrors have
  taken a few seconds, and near-perfect ones (0.98 or more) can take minutes or much longer.
- **Rails, slats or wires that cut the beams into many strips.** A few hundred take a second or two,
  and even a few dozen make long chains several times slower to search.
- **Hundreds of mirrors.** Twice as many take up to eight times as long. A row of 1,000 takes about
  20 seconds.
- **A budget,** which plans the day again for every design.

## What's proved
These rules are proved of the planning and the saving. Reading the scene and the options, and printing
and drawing the results, are only tested.
- **Aiming.** A mirror is only aimed within its limits, with the light arriving and leaving at its
  front, at equal angles. It's passed over only when no turn within them would send the light exactly
  at the middle of its target. Working out which way the light and the target lie is only tested.
- **A mirror's shadow** is worked out for the turn, within its limits, that stands most squarely
  across the beam. That the shadow then takes no more light than it should is only tested.
- **Limits.** A mirror stays within its limits all day, with or without `--stow`, and is in place in
  each minute that it works. No chain uses a mirror twice. Picking out each mirror's own jobs from the
  day's plan, which this rule and the next rely on, is only tested.
- **Stowing.** A mirror's stow turn faces as near to the angle as its limits allow. It's at that turn
  in each stowed minute, and at 00:00 unless it's working. Stowed counts just its stowed minutes. That
  it swings evenly, and how it moves between close jobs, are only tested.
- **Walls.** The outlines of the room and the buildings, with their corners rounded to millimetres,
  have no gap but the window. That there are no walls anywhere else is only tested. So is refusing a
  building that lies in that gap with no thickness.
- **Handovers, among the chains that the search finds.** A working chain is kept exactly until it
  fails or is beaten by the margin. A new one is the brightest, and the reason recorded is the true
  one. A minute of daylight is dark only if no chain works, and the night is always dark. A lit
  minute's beam is traced for its own chain and sun, and has passed the checks below. That the search
  finds the brightest chain is only tested. So are measuring a chain's light, breaking ties and
  placing the sun.
- **The day adds up.** The lit total counts the minutes in which a chain has the job, and with the
  dark total it makes 1,440. The timetable's rows cover the day with no gap or overlap.
- **Choosing mounts.** Each design in the table is within the budget, costs what its row says, has
  every required mount, and has no two mirrors too close to swing. No other design beats the last row,
  even on a tie-break, so a larger budget never does worse. Each row costs more than the one before
  and beats it, and is the best that can be had for less than the next row costs. A budget is refused
  as too small just when the required mounts cost more. Measuring whether two mirrors are too close,
  and refusing only above 50,000 designs, are only tested.
- **A design's figures** count the same light, minute by minute, as a timetable planned for just its
  mirrors. Its sun minutes are rounded to a tenth, halves up. That you get the same figures, timetable
  and animation by deleting the other mirrors from the scene file is only tested.
- **Saving.** Saving the animation is the only way that the program changes a file, and it doesn't
  save unless its latest look at the destination found no objection. That the look tells a picture
  from any other file, and is at the same path that's saved to, is only tested.

## What's checked on every run
Each beam in the timetable is checked in exact arithmetic, from the sky to the window, and the program
would stop rather than use one that failed. With `--budget`, that covers only the design that's built,
and not the table's other rows. It's proved that a beam which passes:
- touches no wall;
- touches no mirror, however that's turned within its limits, except the ones that each straight
  stretch runs between;
- lands on the glass of each mirror in its chain, and leaves from the same place, and no part of the
  stretch before or after is behind that mirror. Corners are rounded, so this allows a millimetre.

It's only tested that the checks are given each mirror's true facing and limits, and that they never
stop the program. So is that the beam they check is the whole beam: that it starts beyond the
buildings, ends on the window, and is as wide as its Light implies.

## What's only tested
The generated sites have windows that face left, right and up or that slope, overlapping buildings,
jagged rooms, mirrors that differ or that nearly touch, yards full of rails, and shafts that take
seven mirrors to get down. They range from a few metres across to a few kilometres.
- **Beams** are compared with a plain ray tracer, and checked against the outlines as they were
  given. The tracer turns each mirror through its limits, to see that it takes the light that it
  could touch, and at most 2 mm more (3 mm on those sites). More may be lost where a wall is within
  a millimetre of the glass, and the test allows that.
- **Whole days** are compared, minute by minute, with a model that tries every chain of any length.
  It shares the optics of one stretch and one mirror with the program, but not the search or the
  handover rule.
- **The search's speed** is tested among rails, and in cellars whose best ways to the window would
  come back to a mirror.
- **Choices** among up to seven mounts are compared with a model that writes each set of them out as
  a scene, plans it, and chooses afresh for every budget. A script times the twenty mounts.
- **The animation** is played back from the SVG's text. In each frame the light stops at the walls,
  each mirror is within its limits, and the beam meets just the mirrors that the timetable names, at
  their fronts. The beam and the captions show light in just the minutes that it calls lit. In its stowed
  minutes, each mirror is at the Stow turn that's printed.
- **The picture's two views** are read back with a hill of any size at any distance, for what the main
  one holds and how wide the close-up's lines are. The order in which a chain's names are seen is
  tested with a model of how a viewer lays out text, and not in a browser.
- **Runs with `--stow`** print the same as those without, but for the two columns.
- The sunshine in the courtyard and the light inside the room are compared with single rays. The
  scene's reader and the command line are tested too.
