# What the scripts share. It has no #! line, so that it isn't run as a test.

# Prints a letter so many times, as in `repeat w 3`.
repeat() { head -c "$2" /dev/zero | tr '\0' "$1"; }

# Counts the panels of the slate in a file, or on standard input.
count_panels() { grep -c "^<g class='panel'" "$@"; }
