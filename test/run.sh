#!/bin/sh
# Runs the built program, $PROGRAM, on the example that README.md shows.
set -eu
example="$(dirname "$0")/../examples/courtyard.json"

"$PROGRAM" "$example" day.svg > timetable

# The rows have to add up to the totals, and those to the day.
sums=$(awk '$4 == "lit" { lit += $3 } $4 == "dark" { dark += $3 }
  END { print lit " lit + " dark " dark = 1440 minutes" }' timetable)
grep -qx "$sums" timetable
grep -q 'brighter by the margin' timetable

# `yard` has the job from 11:15 to 11:50, between the shadows that `parapet` and `eave` can cast.
grep -Eq '^11:15  11:50 .*%  yard  ' timetable

# Each line of the timetable that README.md quotes is one that's printed.
sed -n '/^    From /,/ minutes$/s/^    //p' "$(dirname "$0")/../README.md" | grep -vx '…' > quoted
if grep -vxFf timetable quoted; then exit 1; fi

# So is the whole of its table of what each further sum buys.
"$PROGRAM" "$example" day.svg --budget 3 | sed -n '/^Cost /,$p' > prices
sed -n '/^    Cost /,/^    Not built/p' "$(dirname "$0")/../README.md" | sed 's/^    //' | cmp - prices

# And its table of stowed mirrors.
"$PROGRAM" "$example" day.svg --stow 270 | sed -n '/^Mirror /,$p' > stowed
sed -n '/^    Mirror /,/^    yard /s/^    //p' "$(dirname "$0")/../README.md" | cmp - stowed
