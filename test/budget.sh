#!/bin/sh
# Chooses mounts at full size: four of twenty in the example courtyard, and the most designs allowed.
set -eu
example="$(dirname "$0")/../examples/courtyard.json"

# The example, with the mirrors on standard input before its own. Each has a line, and a comma.
with_more() {
  cat > more
  sed '/"mirrors": \[/r more' "$example"
}

awk 'BEGIN {
  split("3.2 8.2 11.7 13.4 17.8", heights)
  for (i = 0; i < 15; i++) {
    across = i % 3
    printf "{\"name\": \"m%d\", \"at\": [%s, %s], \"width\": 1.2, \"faces\": %d, \"swivel\": %d},\n",
      i, 0.8 + 2.2 * across, heights[int(i / 3) + 1] + across / 10, across * 90,
      (across == 1 ? 180 : 90)
  }
}' | with_more > twenty.json

timeout 30 "$PROGRAM" twenty.json chosen.svg --budget 4 > chosen
cat > expected <<END

Cost  Lit  Sun minutes  Build
   0   42         11.0  nothing
   1  434         93.8  m12
   2  714        256.4  m13, yard
   3  719        301.2  m9, m13, yard
   4  719        320.3  m9, m11, m13, yard

Not built: m0, m1, m2, m3, m4, m5, m6, m7, m8, m10, m12, m14, eave, parapet, mast, relay
END

# The chosen mirrors have the same day by themselves.
awk '!/"swivel"/ || /"(m9|m11|m13|yard)"/' twenty.json > four.json
"$PROGRAM" four.json four.svg | cat - expected | cmp - chosen
cmp four.svg chosen.svg

timeout 5 "$PROGRAM" twenty.json refused.svg --budget 6 2> refusal || echo "exit $?" >> refusal
grep -q '50,000' refusal
grep -qx 'exit 1' refusal

# There are 2 × 2 × 2 × 2 × 5 × 5 × 5 × 5 × 5 = 50,000 designs. A few minutes of sun keep it short.
mirrors=$(awk 'BEGIN {
  for (i = 0; i < 24; i++) {
    spot = (i < 20 ? int(i / 4) : i - 15)
    printf "%s{\"name\": \"m%d\", \"at\": [%d, 2], \"width\": %s, \"faces\": 45, \"swivel\": 20}",
      (i ? "," : ""), i, -2 - 2 * spot, (i < 20 ? 0.6 + i % 4 / 5 : 1)
  }
}')

cat > most.json <<END
{
  "buildings": [{"name": "house", "outline": [[0, 0], [8, 0], [8, 10], [0, 10]]}],
  "room": [[0, 0.5], [6, 0.5], [6, 3], [0, 3]],
  "window": [[0, 1.5], [0, 2.5]],
  "mirrors": [$mirrors],
  "sun": [{"time": "12:00", "angle": 90}, {"time": "12:10", "angle": 90}]
}
END

"$PROGRAM" most.json most.svg --budget 1000000000 > most
grep -qx '   1   10          7.6  m3' most
