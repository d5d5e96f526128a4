# Notes

## Open questions
The spec leaves these open. Each has the answer that the program gives today.
- **What does a note out of turn do?** It startles the turtle, and the game is lost. If it cost nothing, there would be no reason to delay a note.
- **What if two echoes meet the mouth on one beat?** Both are swallowed, the earlier note of the tune first. They go down in single file, so the second comes out a beat after the first.
- **What does the solver do with a game that can't be won any more?** It says so, and says how many of the moves can be kept. "Every cave can be solved" is taken to mean from its start.
- **May a cave be won just by lying still?** Yes, though it's rare: cave 64749 is won by lying still for 15 beats. Such caves could be turned down when they're drawn, but that would give those seeds new caves, against rule 7.

## Rules that always hold
1. No note is ever lost or copied.
2. Notes leave the eel in the order they entered.
3. The turtle only falls asleep if it hears the whole tune, in order.
4. Every cave can be solved.
5. The solver's ending wins by the same rules that I play by, and no ending is shorter.
6. The slate shows the game as it was played: a panel for each beat, with the solver's in yellow.
7. The same seed always gives me the same cave.

## Other rules that a player would notice
- Two notes that reach the turtle on the same beat aren't in order, so they startle it.
- A note that's hummed at a wall bounces at once, and stays on the tail's square for that beat.
- The mouth may glide into the square that the tail is leaving.
- Moves may be in capitals, and spaces between them are ignored.
- A move that isn't allowed, or that comes after the game has ended, is refused. No slate is written then, nor when the solver finds no ending.
- The solver's ending is the shortest from where the player stopped. Of equally short ones, it takes the one that comes first in the order still, up, down, left, right.
- In each cave, note 2 or 3 starts in line with the turtle, at least three beats away, and the other two notes don't. In line means bouncing along the turtle's row, with no rock between them. The others may cross that row. The water has no dead ends.
- The first panel shows the start, so a game of n beats has n + 1 panels.
- A note that has to queue is drawn in one of the eel's cheeks, until it's its turn to go down.
- An echo is drawn in the middle of its square, unless another note is on that square too. Then it moves aside, within the square, so that each numeral and all the ripples show.
