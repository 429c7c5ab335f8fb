#!/bin/sh
# Runs the built program, $PROGRAM, in an empty folder.
set -eu

cat > scene.json <<'END'
{
  "camera": {"at": [0, 1, -3], "look_at": [0, 1, 0], "width": 300, "height": 200},
  "wind": {"swirl": 1},
  "sources": [{"at": [0, 0.5, 0], "speed": 5}],
  "solids": [{"shape": "ground"}, {"shape": "ball", "at": [0.3, 1, -1], "radius": 0.2}]
}
END

"$PROGRAM" shoot scene.json -o saved.ppm
"$PROGRAM" shoot scene.json > printed.ppm
cmp saved.ppm printed.ppm

# Counts the burned pixels in the file itself, which has a header of 15 bytes.
burned() {
  od -An -v -tu1 -w3 -j15 "$1" | awk '/255/ { n++ } END { print n + 0 }'
}

"$PROGRAM" shoot scene.json --burn 0 -o none.ppm
[ "$(burned none.ppm)" -eq 0 ]
"$PROGRAM" shoot scene.json --burn 0.1 -o some.ppm
[ "$(burned some.ppm)" -eq 60 ]
"$PROGRAM" shoot scene.json --burn 1 --stops 8 -o bright.ppm
[ "$(burned bright.ppm)" -eq 600 ]

"$PROGRAM" expose scene.json --shutter 1.234 -o first.raw
"$PROGRAM" expose scene.json --open 1.234 --shutter 2.766 -o second.raw
"$PROGRAM" expose scene.json -o long.raw
"$PROGRAM" add first.raw second.raw -o sum.raw
cmp sum.raw long.raw
"$PROGRAM" develop sum.raw -o developed.ppm
cmp developed.ppm saved.ppm
"$PROGRAM" develop sum.raw --burn 1 --stops 8 | cmp - bright.ppm
