# Notes

## Open questions
None.

## Rules that always hold
1. No note is ever lost or copied.
2. Notes leave the eel in the order they entered.
3. The turtle only falls asleep if it hears the whole tune, in order.
4. Every cave can be solved.
5. The solver's ending wins by the same rules that I play by, and no ending is shorter.
6. The slate shows the game as it was played: a panel for each beat, with the solver's in yellow. If it can't show every beat, it isn't written at all.
7. The same seed always gives me the same cave.
8. A hint never misleads me. If I keep playing its `Play:` line, however few moves at a time, the turtle falls asleep in exactly the beats that it said.
9. A hint never takes back a move that could have been kept.
10. A hint never shows more moves than I asked for, in words or on the slate.
11. A `w` plays just as that many periods would, and draws the same slate.
12. A wait never goes past the first thing that happens, and never hangs. What can happen is that a note is swallowed, is hummed, or reaches the turtle.
13. A game is only called lost if it really can't be won, never because the search was long.

## Other rules that a player would notice
- If two echoes meet the mouth on one beat, both are swallowed, the earlier note of the tune first. They go down in single file, so the second comes out a beat after the first.
- "Every cave can be solved" means from its start. Of a game that can't be won any more, `play` says so, and `solve` and `hint` say how many of the moves can be kept.
- A cave may be won just by lying still, though it's rare. Cave 64749 is.
- Two notes that reach the turtle on the same beat aren't in order, so they startle it.
- A note that's hummed at a wall bounces at once, and stays on the tail's square for that beat.
- The mouth may glide into the square that the tail is leaving.
- Moves may be in capitals, and spaces between them are ignored.
- A move that isn't allowed, or that comes after the game has ended, is refused. No slate is written then, nor when the solver finds no ending.
- A move that isn't allowed is reported before a game that's too long to draw. When `solve` refuses such a game, it doesn't give the ending.
- A `w` after the game has ended is refused as any move is, and not because nothing would happen.
- The move number in a refusal counts the letters that I typed, spaces aside. Every other number is in beats, even `--show`'s.
- When `hint` or `solve` gives my moves back, a wait that's kept whole is written `w`, even if I typed `W`. My periods stay periods, and the solver's moves never use `w`.
- The solver's ending is the shortest from where the player stopped. Of equally short ones, it takes the one that comes first in the order still, up, down, left, right.
- In each cave, note 2 or 3 starts in line with the turtle, at least three beats away, and the other two notes don't. In line means bouncing along the turtle's row, with no rock between them. The others may cross that row. The water has no dead ends.
- The first panel shows the start, so a game of n beats has n + 1 panels.
- A note that has to queue is drawn in one of the eel's cheeks, until it's its turn to go down.
- An echo is drawn in the middle of its square, unless another note is on that square too. Then it moves aside, within the square, so that each numeral and all the ripples show.
- A hint names the ending's first swallow or hum. On one beat, a swallow comes before a hum, and the lower note first. A hum's way is the way that the tail points on that beat, even at a wall.
- `--show` takes a whole number of any size, from 1 up. Like a seed, it may have a plus sign.
- A hint that's refused, or whose slate can't be written, prints nothing on standard output. It says why on standard error, as `play` does. If its lines can't be printed, it exits with 3.
- On a hint's slate, the beats that aren't kept come before the yellow ones, so two panels may have the same number.
- The heading of a hint's slate names the beat to go back to, and not the moves, which might not fit.
- An answer comes within ten seconds, however long the ending is.
- A sleeping turtle's "zz" is on its own square, above its head.
- Orange chalk goes over the eel and under the notes, and a strike keeps clear of the turtle.
