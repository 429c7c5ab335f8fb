#!/bin/sh
# Shoots each sample scene at its full size, and checks that no more than 0.5% of it burns out.
set -eu

for scene in "$(dirname "$0")"/../scenes/*.json; do
  "$PROGRAM" shoot "$scene" -o photo.ppm
  [ "$(wc -c < photo.ppm)" -eq $((16 + 3 * 1200 * 800)) ]
  burned=$(od -An -v -tu1 -w3 -j16 photo.ppm | awk '/255/ { n++ } END { print n + 0 }')
  [ "$burned" -gt 0 ]
  [ "$burned" -le 4800 ]
done
