#!/bin/sh
# Runs README.md's example through the built program, $PROGRAM, and checks the lines that it quotes.
set -eu
project=$(dirname "$0")/..
example=$project/example

forecast() {
  "$PROGRAM" --buoy "$example/buoy.json" --winds "$example/winds.csv" \
    --currents "$example/currents.csv" --coast "$example/coast.geojson" \
    --ship "$example/ship.geojson" "$@"
}

forecast > first
forecast > second
cmp first second

forecast --seed 2 > other
test "$(tail -n +2 first)" != "$(tail -n +2 other)"

sed -n '/^```text$/,/^```$/p' "$project/README.md" | grep -v -e '^```' -e '^\.\.\.$' > quoted
if grep -vxF -f first quoted; then
  echo "README.md quotes those lines, but the program doesn't print them"
  exit 1
fi
