#!/bin/sh
# Waits in the built program, $PROGRAM. It runs in an empty folder.
set -eu
. "$(dirname "$0")/helpers.sh"

# After one glide left in cave 38, the eel can swallow and hum the same note forever. Those waits
# draw the same slate as periods do.
"$PROGRAM" play 38 "l$(repeat w 133)" -o waited.svg 2> /dev/null
panels=$(count_panels waited.svg)
[ "$panels" -gt 990 ]
"$PROGRAM" play 38 "l$(repeat . $((panels - 2)))" -o counted.svg 2> /dev/null
cmp waited.svg counted.svg

# This is the most waits that fit in one argument on Linux, and they take nearly a million beats.
moves=l$(repeat w 131070)
"$PROGRAM" hint 38 "$moves" --show 2 > said
grep -q "^Next: swallow note 2 on beat 983027\.$" said
[ "$(tail -n 1 said)" = "Play: '$moves .d'" ]

# This game is nearly as long, and is lost partway through its last wait.
kept=l$(repeat w 131060)d
"$PROGRAM" hint 38 "${kept}w" > said
[ "$(head -n 1 said)" = "Lost on beat 982953. Go back to '$kept....'." ]

code=0
"$PROGRAM" solve 38 "${kept}w" 2> said || code=$?
[ "$code" = 1 ]
[ "$(cat said)" = "lullaby: no ending can follow these moves, so go back to '$kept....'" ]
