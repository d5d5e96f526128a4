#!/bin/sh
# Plays the built program, $PROGRAM, as a player would. It runs in an empty folder.
set -eu
. "$(dirname "$0")/helpers.sh"

# The solver's ending wins when a player types it in, and each slate is well-formed XML.
for seed in 0 1 2 3 4 5 -9223372036854775808 9223372036854775807; do
  "$PROGRAM" solve "$seed" -o solved.svg 2> said
  ending=$(sed -n "s/^The solver's ending: //p" said)
  "$PROGRAM" play "$seed" "$ending" > played.svg 2> said
  grep -q "asleep after ${#ending} beats, the fewest possible" said
  [ "$(count_panels played.svg)" = $((${#ending} + 1)) ]
  python3 -c 'import sys, xml.dom.minidom as x; [x.parse(f) for f in sys.argv[1:]]' solved.svg played.svg
done

# A second run draws the same slate, down to its smudges.
"$PROGRAM" solve 3 ld -o first.svg 2> /dev/null
"$PROGRAM" solve 3 ld -o second.svg 2> /dev/null
cmp first.svg second.svg

# This is the longest game that's drawn.
moves=dr$(repeat . 998)
[ "$("$PROGRAM" play 1 "$moves" 2> /dev/null | count_panels)" = 1001 ]
count=$("$PROGRAM" solve 1 "$moves" 2> said | count_panels)
tr -d , < said | grep -q "asleep after $((count - 1)) beats"

# This is the longest that fits in one argument on Linux. It leaves no file, not even a hidden one.
moves=l$(repeat w 131070)
mkdir empty
for command in play solve hint; do
  code=0
  "$PROGRAM" "$command" 38 "$moves" -o empty/slate.svg > printed 2> said || code=$?
  [ "$code" = 2 ]
  grep -q "983,022 beats is too long to draw" said
  [ -z "$(cat printed; ls -A empty)" ]
done
