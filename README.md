# Sunlight Into the Basement

Plans a day for swiveling mirrors that relay sunlight down a courtyard to a dark room. From a
cross-section it finds the chains of mirrors that work, hands the job between them as shadows move,
saves an animated SVG and prints a timetable.

    stet build
    tmp/main examples/courtyard.json day.svg

Open day.svg in a browser. The timetable has a row for each spell, and then each mirror's work:

    From   To     Minutes  Room  Light           Chain                  Handover
    00:00  06:01      361  dark                  night
    06:01  09:09      188  lit   49.4%           mast → parapet → yard
    09:09  11:15      126  lit   40.9% to 45.3%  eave → relay → yard    the last chain failed
    11:15  11:50       35  lit   36.8% to 59.5%  yard                   brighter by the margin
    …
    658 lit + 782 dark = 1440 minutes

Light is a percentage of what the sun would bring if it shone squarely on the whole window.

| Option | Default | Meaning |
|-|-|-|
| `--margin PERCENT` | 10 | A rival takes over when it's at least this much brighter than the working chain. |
| `--min-light PERCENT` | 2 | A chain works if it brings at least this much light. |
| `--max-mirrors N` | 8 | The longest chain. Raising it is slow only with dozens of near-perfect mirrors. |
| `--seconds N` | 40 | How long the animation takes. |

It exits with 1 for a bad scene, 2 for a bad command line or a file that it can't read, and 3 if it
can't write.

## The scene
A JSON file, like [examples/courtyard.json](examples/courtyard.json). Places are `[x, y]` in metres,
with y upward. Angles are in degrees: 0 is to the right, 90 is up and 180 is to the left.

| Field | What it holds |
|-|-|
| `title` | Optional. |
| `buildings` | Each has a `name` and an `outline` of corners. They may overlap. Draw the ground as one. |
| `room` | An outline, which is hollowed out of the buildings. |
| `window` | Its two ends, on a side of the room that meets the open air. If it slopes, make them corners of the room and of the building. |
| `mirrors` | Each has a `name`, a pivot `at`, a `width`, the way it `faces` at rest, how far it can `swivel` to either side, and a `reflectivity` (0.9 if left out). It needs a clear circle as wide as itself, and shades other beams wherever it can swing to. |
| `sun` | Two or more of `time` and `angle`, in order. The sun moves evenly between them. |

## What's proved
- **Aiming.** A mirror is only aimed within its limits, with the light arriving and leaving at its
  front, at equal angles. It's only given up on when no turn would do. Working out the directions
  that it's given is only tested.
- **A mirror's reach.** The angle found for its shadow is the squarest to the beam that it can turn
  within its limits, with its front or its back. Making a shadow from that angle, and so keeping
  beams clear of mirrors, is only tested.
- **Between jobs,** a mirror stays within its limits, and is in place when it's next needed. That
  the jobs themselves are within the limits is checked again on every run.
- **Handovers.** At each minute's choice, a chain is kept exactly until it fails or is beaten by the
  margin, a new one is the brightest found, and it's dark only if none of those found works. Finding
  the chains, rating their light and carrying the choice to the next minute are only tested.
- **The day adds up.** The lit total counts the minutes in which a chain has the job, and with the
  dark total it makes 1,440. The timetable's spells cover the day with no gap or overlap. Printing
  them is only tested.

## What's checked on every run
Each beam, from the sky to the window, is checked against every wall in exact arithmetic, and the
program would stop rather than use one that touched. It's proved that a beam which passes the check
has no point in common with a wall. Turning outlines into walls is only tested.

## What's only tested
On generated courtyards, beams are compared with a plain ray tracer, the search with trying every
chain, and whole days with the handover rule. The tracer turns each mirror through its limits, to
see that it takes the light that it could touch, and at most 2 mm more. The sunshine in the
courtyard and the light inside the room are compared with single rays. The scene's reader and the
SVG are tested too.
