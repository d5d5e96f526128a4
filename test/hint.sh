#!/bin/sh
# Asks the built program, $PROGRAM, for hints. It runs in an empty folder.
set -eu
. "$(dirname "$0")/helpers.sh"

# This is the longest game that fits in one argument on Linux. A hint keeps it all.
moves=dr$(repeat . 131069)
"$PROGRAM" hint 1 "$moves" --show 99 > said
ending=$(sed -n "s/^Play: 'dr[.]* \(.*\)'$/\1/p" said)
grep -q "Beats to go: ${#ending}\." said

# This is the longest that's drawn. Its slate has one more panel for each move that's shown.
moves=dr$(repeat . 998)
[ "$("$PROGRAM" hint 1 "$moves" --show 2 -o /dev/stdout | count_panels)" = 1003 ]

# This game is nearly as long, and is only lost on its last beat.
kept=dr$(repeat . 131040)..ul.dr.u...
"$PROGRAM" hint 1 "${kept}l" > said
[ "$(head -n 1 said)" = "Lost on beat 131055. Go back to '$kept'." ]

# Playing one hinted move at a time wins a lost game in just the beats that the first hint said.
moves=.l.d
for left in $(seq 20 -1 1); do
  "$PROGRAM" hint 3 "$moves" --show 1 -o hinted.svg > said
  grep -q "Beats to go: $left\." said
  python3 -c 'import xml.dom.minidom as x; x.parse("hinted.svg")'
  moves=$(sed -n "s/^Play: '\(.*\)'$/\1/p" said)
done
"$PROGRAM" play 3 "$moves" 2>&1 > /dev/null | grep -q "asleep after 22 beats"

# Lines that can't be printed aren't lost quietly.
code=0
"$PROGRAM" hint 1 > /dev/full 2> /dev/null || code=$?
[ "$code" = 3 ]
