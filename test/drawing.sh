#!/bin/sh
# Shoots a traced drawing of 10,000 points, whole and then cut in the middle of a stroke and a beat.
set -eu

points=$(awk 'BEGIN {
  for (i = 0; i < 10000; i++)
    printf "%s{\"time\": %.3f, \"at\": [%f, %f, 0]}\n", i ? "," : "", i * 0.002, sin(i / 300), sin(i / 200)
}')

cat > drawing.json <<END
{
  "camera": {"at": [0, 0, -4], "look_at": [0, 0, 0], "width": 300, "height": 200, "shutter": 20},
  "sources": [{
    "path": [$points],
    "spin": {"arm": [0, 0.05, 0], "axis": [0, 0, 1], "turns": 30},
    "pulse": {"on": 0.2, "off": 0.05},
    "rate": 20000,
    "life": 0.005
  }]
}
END

"$PROGRAM" expose drawing.json --shutter 7.111 -o first.raw
"$PROGRAM" expose drawing.json --open 7.111 --shutter 12.889 -o second.raw
"$PROGRAM" expose drawing.json -o long.raw
"$PROGRAM" add first.raw second.raw -o sum.raw
cmp sum.raw long.raw
if cmp -s first.raw long.raw || cmp -s second.raw long.raw; then exit 1; fi
