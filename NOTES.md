# Notes

## Rules that always hold
1. No note is ever lost or copied.
2. Notes leave the eel in the order they entered.
3. The turtle only falls asleep if it hears the whole tune, in order. Two notes that reach it on the same beat aren't in order, so they startle it.
4. Every cave can be solved from its start.
5. The same seed always gives me the same cave.
6. The solver's ending wins by the same rules that I play by, and no ending from where I stopped is shorter. Of equally short ones, it's the first in the order still, up, down, left, right.
7. A game is only called lost if it really can't be won, never because the search was long.
8. The slate shows the game as it was played: a panel for the start and one for each beat, with the solver's in yellow. If it can't show every beat, it isn't written at all.
9. A hint never misleads me. If I keep playing its `Play:` line, however few moves at a time, the turtle falls asleep in exactly the beats that it said.
10. A hint never takes back a move that could have been kept.
11. A hint never shows more moves than I asked for, in words or on the slate.
12. A `w` plays just as that many periods would, and draws the same slate.
13. A wait never goes past the first thing that happens, and never hangs. What can happen is that a note is swallowed, is hummed, or reaches the turtle.

## Other rules that a player would notice
- A cave may be won just by lying still, though it's rare. Cave 64749 is.
- A note that's hummed at a wall bounces at once, and stays on the tail's square for that beat.
- My moves are given back in small letters and without spaces. My periods stay periods, and the solver's moves never use `w`.
- Any move after the game has ended is refused for that reason, even a `w`.
- The move number in a refusal counts the letters that I typed, spaces aside. Every other number is in beats, even `--show`'s.
- A command that's refused, or that finds no ending, writes no slate, hint or ending. Nor is a hint printed if its slate can't be written.
- A move that isn't allowed is reported before a game that's too long to draw.
- A note is in line with the turtle if it bounces along the turtle's row, with no rock between them. A note that isn't may still cross that row.
- If a swallow and a hum come on one beat, a hint names the swallow, and of two swallows, the lower note's. A hum's way is the way that the tail points on that beat, even at a wall.
- `--show` takes a whole number of any size, from 1 up. Like a seed, it may have a plus sign.
- An answer comes within ten seconds, however long the ending is.
- A note that has to queue is drawn in one of the eel's cheeks, until it's its turn to go down.
- An echo is drawn in the middle of its square, unless another note is on that square too. Then it moves aside, within the square, so that each numeral and all the ripples show.
- A sleeping turtle's "zz" is on its own square, above its head.
- On a hint's slate, two panels may have the same number, since the yellow beats count on from the last that's kept.
- The heading of a hint's slate names the beat to go back to, and not the moves, which might not fit.
- Orange chalk goes over the eel and under the notes, and a strike keeps clear of the turtle.
