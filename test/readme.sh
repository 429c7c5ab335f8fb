#!/bin/sh
# Shoots README.md's first scene, and checks that the command says what's shown there.
set -eu

readme="$(dirname "$0")/../README.md"
awk '/^```$/ { exit } is_scene { print } /^```json$/ { is_scene = 1 }' "$readme" > first.json
"$PROGRAM" shoot first.json -o first.ppm 2> said
grep -qxF "    $(cat said)" "$readme"
