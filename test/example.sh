#!/bin/sh
# Runs README.md's examples through the built program, $PROGRAM, and checks the lines that it quotes.
set -eu
project=$(dirname "$0")/..
example=$project/example

forecast() {
  "$PROGRAM" --buoy "$example/buoy.json" --currents "$example/currents.csv" \
    --coast "$example/coast.geojson" --ship "$example/ship.geojson" "$@"
}

# Checks that each line of README.md's block of output number $1 is in the file $2.
check_quoted() {
  awk -v wanted="$1" '/^```$/ { on = 0 } on; /^```text$/ { on = (++seen == wanted) }' \
    "$project/README.md" | grep -vxF '...' > quoted
  if grep -vxF -f "$2" quoted; then
    echo "README.md quotes those lines, but the program doesn't print them"
    exit 1
  fi
}

forecast --winds "$example/winds.csv" > first
forecast --winds "$example/winds.csv" > second
cmp first second
check_quoted 1 first

forecast --winds "$example/winds.csv" --seed 2 > other
test "$(tail -n +2 first)" != "$(tail -n +2 other)"

forecast --winds "$example/winds.csv" --chart > track.geojson
check_quoted 2 track.geojson

forecast --winds "$example/forecast.csv" --days 36 --past-winds "$example/2015.csv" \
  --past-winds "$example/2016.csv" --past-winds "$example/2017.csv" > past
check_quoted 3 past

# The 15 days before the handover are as they were.
test "$(grep '^2027' first | head -n 15)" = "$(grep '^2027' past | head -n 15)"
