#!/bin/sh
# Runs the built program, $PROGRAM, on the example that README.md shows.
set -eu
example=$(dirname "$0")/../example

code=0
"$PROGRAM" vessels "$example/finds.csv" "$example/notes.txt" > report || code=$?
test "$code" = 1
diff "$example/report.txt" report

code=0
"$PROGRAM" vessels --min-fragments 3 "$example/finds.csv" "$example/notes.txt" > larger || code=$?
test "$code" = 1
diff "$example/larger.txt" larger

code=0
"$PROGRAM" pots "$example/finds.csv" "$example/notes.txt" > pots || code=$?
test "$code" = 1
diff "$example/pots.txt" pots

# Python's examples in the module's own documentation have to stay true too.
python3 -B -m doctest "$example/../python/join_notes.py"
