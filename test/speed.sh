#!/bin/sh
# Gives the built program, $PROGRAM, short games with long endings, and ten seconds for each. It
# runs in an empty folder.
set -eu
. "$(dirname "$0")/helpers.sh"

quickly() { timeout 10 "$PROGRAM" "$@"; }

kept=.u.rurrrrddd.ld.r.uuuull.lll....dru
quickly hint 11939 "${kept}l" --show 99 > said
diff - said << END
Lost on beat 36. Go back to '$kept'.
Off course since beat 1. Beats to go: 37. Beats wasted: 54.
Next: hum note 3 up on beat 36.
Play: '$kept .rrrrd...dddluruuulldldldrull.urul...'
END

code=0
quickly solve 11939 "${kept}l" 2> said || code=$?
[ "$code" = 1 ]
[ "$(cat said)" = "lullaby: no ending can follow these moves, so go back to '$kept'" ]

quickly play 11939 .u.rurrrrddd.ld.r.uuuull. -o slate.svg 2> said
grep -q "^After 25 beats .* can be won in 18\.$" said

kept=ll..uulldd.dr.dl.uu...uur.rdrrrdlu
quickly hint 24865 "${kept}u" --show 99 > said
diff - said << END
Lost on beat 35. Go back to '$kept'.
Off course since beat 6. Beats to go: 37. Beats wasted: 52.
Next: hum note 3 up on beat 35.
Play: '$kept ...ulllldddrdluuuurrrdlurdrrdluu.....'
END

expect_ending() {
  quickly hint "$1" "$2" --show 99 > said
  [ "$(tail -n 1 said)" = "Play: '$2 $3'" ]
}

# In these two, each note alone could soon be brought to the turtle, but not in the tune's order.
expect_ending 2943 ldll.u.llddddr.u..lu. .uurrd.rdrdluulullddd.drulu.uurrdrdd......
expect_ending 29259 d.dldllu..u.u..u.rdd.lddr....r.. u...ruurul.dddldllu.uruldddrruruu......

# This is the longest ending that's been found.
expect_ending 2883 dr.ruldldrd.luru.lu.rrr...r \
  ......r.............ddlddlururuu..lldlul.ld.rurrrrddldldruuruulld

# This game has a long ending after each of 130,000 beats, and is only lost near its end.
moves=ldll.u.llddddr.u..lu.$(repeat . 130000)u.urrdrrrddluru.lur
quickly hint 2943 "$moves" > said
grep -q "^Lost on beat 130040\. " said
