# Reviews

## 2027-01-06, after `w` was added (8abb89e)
**No bug was found.**

### What I tried
- **A second version of the rules and the solver,** against the built program, on random games with waits, capitals and spaces. Every panel's notes, eel and turtle matched in 5,400 games, and each slate was the same with periods in place of its waits. So did 8,300 refusals, with their move numbers, in all three commands.
- **Hints and endings** in 4,400 of those games: each line, panel, yellow beat and orange mark, and what `solve` says. Over 700 were lost, and nearly 300 of those partway through a wait.
- **The command line:** the smallest and negative seeds, one that's too large, odd `--show` numbers, tabs, Unicode spaces, escapes, bytes that aren't UTF-8, and the longest argument of waits.
- **Saving:** a link, a dangling link, a folder, a full or closed output, a limit on file size, two writers at once, and being killed partway. A refused or failed run left the old slate whole.
- **Slates in Chromium,** of 3 to 136 panels, by eye.
- **Speed,** over 22,000 hints, with 2,700 of them in the four slowest caves that I found.

### For the owner to decide
- **A slate has no limit on its size,** and waits make a large one easy to ask for. `play 38` with `l` and 20,000 `w`s wrote 160 MB in its first second. Ctrl-C then leaves that in a hidden file beside the slate, until the next save to the same name. Should a very long game's slate be refused?
- **The solver can be silent for a few seconds.** The worst that I found is `hint -4938884414194747203 l.ull.wwldddwr.d.......luwuw.u.`, at 5 seconds and 250 MB, which is about what README.md says. Is that quick enough?

### What's called proved
README.md said it was proved that a hint takes back just the moves after which the game can't be won. It's proved that it never takes back too many. That it takes back enough holds only because the hint solves the game from there, and panics if it can't. In a scratch copy that kept a lost move, the claims of `Story.moves_worth_keeping` and `Hint.new` were still proved, and `hint` panicked. README.md now says that this half is checked on every run.

## 2027-01-06, a second look at the same code (a338b49)
**One bug was found.**

### Bug: a hint for a short lost game can take over a minute
    lullaby hint 11939 .u.rurrrrddd.ld.r.uuuull.lll....drul

It should answer in seconds, since README.md says that the solver is quick. It took 104 seconds and 660 MB.
