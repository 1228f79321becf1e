#!/bin/sh
# Saves the animation in the places that the simulated machine doesn't have.
set -eu
example="$(dirname "$0")/../examples/courtyard.json"

"$PROGRAM" "$example" day.svg > timetable

"$PROGRAM" "$example" /dev/null | cmp - timetable

cat day.svg timetable > both
"$PROGRAM" "$example" /dev/stdout | cmp - both

mkfifo pipe
timeout 10 "$PROGRAM" "$example" pipe > /dev/null &
timeout 10 cmp pipe day.svg
wait $!

# A standard stream is added to, even if it leads to a file that isn't a picture.
echo earlier | tee out > errors
"$PROGRAM" "$example" /dev/stdout >> out
"$PROGRAM" "$example" /dev/fd/1 >> out
"$PROGRAM" "$example" /dev/stderr 2>> errors > /dev/null
echo earlier | cat - day.svg | cmp - errors

# But naming that file would replace it.
"$PROGRAM" "$example" out >> out 2> refusal || echo "exit $?" >> refusal
grep -qx 'exit 2' refusal
echo earlier | cat - both both | cmp - out

# A file that turns up after the run has begun is kept too.
timeout 10 sh -c '{ echo notes > late; cat "$0"; } > pipe' "$example" &
timeout 10 "$PROGRAM" pipe late 2> refusal || echo "exit $?" >> refusal
wait $!
grep -qx 'exit 2' refusal
echo notes | cmp - late
