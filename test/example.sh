#!/bin/sh
# Runs the built program, $PROGRAM, on the example that README.md shows.
set -eu
example=$(dirname "$0")/../example

# Takes the file that has the right report, and then the command. The example has a contradiction.
expect_report() {
    report=$1
    shift
    code=0
    "$PROGRAM" "$@" "$example/finds.csv" "$example/notes.txt" > printed || code=$?
    test "$code" = 1
    diff "$example/$report" printed
}

expect_report vessels.txt vessels
expect_report vessels-min-fragments-3.txt vessels --min-fragments 3
expect_report pots.txt pots

# README.md shows both input files and the first report, as they are.
readme=$(cat "$example/../README.md")
for file in finds.csv notes.txt vessels.txt; do
    case $readme in
        *"$(sed 's/^./    &/' "$example/$file")"*) ;;
        *) echo "README.md doesn't show $file" >&2; exit 1 ;;
    esac
done

# Python's examples in the module's own documentation have to stay true too.
python3 -B -m doctest "$example/../python/join_notes.py"
