# Reviews

## 2027-01-06, after `w` was added (8abb89e)
**No bug was found.**

### What I tried
- **A second version of the rules and the solver,** against the built program, on random games with waits, capitals and spaces. Every panel's notes, eel and turtle matched in 5,400 games, and each slate was the same with periods in place of its waits. So did 8,300 refusals, with their move numbers, in all three commands.
- **Hints and endings** in 4,400 of those games: each line, panel, yellow beat and orange mark, and what `solve` says. Over 700 were lost, and nearly 300 of those partway through a wait.
- **The command line:** the smallest and negative seeds, one that's too large, odd `--show` numbers, tabs, Unicode spaces, escapes, bytes that aren't UTF-8, and the longest argument of waits.
- **Saving:** a link, a dangling link, a folder, a full or closed output, a limit on file size, two writers at once, and being killed partway. A refused or failed run left the old slate whole.
- **Slates in Chromium,** of 3 to 136 panels, by eye.
- **Speed,** over 22,000 hints, with 2,700 of them in the four slowest caves that I found.

### For the owner to decide
- **A slate has no limit on its size,** and waits make a large one easy to ask for. `play 38` with `l` and 20,000 `w`s wrote 160 MB in its first second. Ctrl-C then leaves that in a hidden file beside the slate, until the next save to the same name. Should a very long game's slate be refused?
- **The solver can be silent for a few seconds.** The worst that I found is `hint -4938884414194747203 l.ull.wwldddwr.d.......luwuw.u.`, at 5 seconds and 250 MB, which is about what README.md says. Is that quick enough?

### What's called proved
README.md said it was proved that a hint takes back just the moves after which the game can't be won. It's proved that it never takes back too many. That it takes back enough holds only because the hint solves the game from there, and panics if it can't. In a scratch copy that kept a lost move, the claims of `Story.moves_worth_keeping` and `Hint.new` were still proved, and `hint` panicked. README.md now says that this half is checked on every run.

## 2027-01-06, a second look at the same code (a338b49)
**One bug was found, and it's about speed.** I saw no wrong answer or panic.

### Bug: `hint` and `solve` can take over a minute on a short lost game
    lullaby hint 11939 .u.rurrrrddd.ld.r.uuuull.lll....drul

- **The right answer** is a hint within seconds. README.md says that the solver is quick, and gives 5 seconds and 230 MB as its worst. The last of these 36 moves startles the turtle, and a plain breadth-first search in C found the 37-beat ending from the move before in 7 seconds.
- **The program** was silent for 83 seconds on an idle machine, and used 660 MB. It then rightly said `Lost on beat 36` and `Beats to go: 37`. `solve` took 78 seconds on the same moves. `play` took 20 seconds and 540 MB on the first 25 of them.
- **Another case** is `hint 24865 ll..uulldd.dr.dl.uu...uur.rdrrrdluu`, at 73 seconds of CPU and 680 MB, with other runs beside it.
- **Such games are rare.** I searched for them, in the 60 caves of 40,000 where the eel takes longest to get around. Games of 35 to 44 moves in caves 11375, 20005 and 20578 took 30 to 40 seconds. There may be worse ones.

### What else I tried
- **40,376 seeds:** -5,000 to 24,999, random ones, and those around powers of two. Each gave a different puzzle within 0.1 seconds, and the eel could reach all of its water.
- **Saving:** a named pipe, `>(cmd)`, /dev/stdout appended to a log, a private file, a hard link, a link to itself, and names that are 255 bytes long or aren't UTF-8. I also tried closed and full standard streams.
- **The command line:** repeated, joined and misplaced options, `--`, `-o -`, an empty path, and moves with line breaks.
- **The same slate** came out with an empty environment, and with another locale and time zone on one core.
- **Long headings** fit in Chromium, with a 20-character seed and with a game lost on beat 131,055.

### For the owner to decide
- **"The cave can be won in 14" is about the cave's start, but doesn't say so.** `play 1` with `dr` and 20 periods says "After 22 beats the turtle has heard 0 of 3 notes. The cave can be won in 14.", though that game needs 16 more. Should it say "from the start"?
