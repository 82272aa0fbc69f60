#!/usr/bin/env python3
"""Runs the built program, $PROGRAM, on a dig far larger than a real one."""

import os
import subprocess
import sys

COUNT = int(sys.argv[1]) if len(sys.argv) > 1 else 100_000
FRAGMENTS = [f"{1000 + at // 10}.{at % 10}" for at in range(COUNT)]


def run(arguments, notes, exit_code):
    with open("notes", "w") as file:
        file.write("\n".join(notes))
    result = subprocess.run([os.environ["PROGRAM"], *arguments.split()], capture_output=True, text=True)
    assert (result.returncode, result.stderr) == (exit_code, ""), (result.returncode, result.stderr[:500])
    return result.stdout


with open("finds", "w") as file:
    file.write("fragment,layer,clay,rim\n")
    file.writelines(f"{fragment},{at % 1000},grey,10\n" for at, fragment in enumerate(FRAGMENTS))

# Each bag holds exactly one pot, and resembles the next bag's.
pots = [f"{bag}.0+.1+.2+.3+.4+.5+.6+.7+.8+.9" for bag in range(1000, 1000 + COUNT // 10)]
alike = [f"{a} ~ {b}" for a, b in zip(FRAGMENTS[::10], FRAGMENTS[10::10])]
assert run("vessels finds notes", pots, 0).count(": rim 100%;") == COUNT // 10
assert run("vessels finds notes", pots + alike, 1).count("full rim, 200%") == len(alike)

# One chain joins everything, a note at a time and last fragment first.
chain = [f"{a} + {b}" for a, b in zip(FRAGMENTS, FRAGMENTS[1:])][::-1]
report = run("vessels finds notes", chain, 1)
assert f"vessel 1000.0 (flagged): rim {COUNT * 10}%" in report
assert report.count("\n      line ") == len(chain)
assert run("expand notes", chain, 0).count("\n") == len(chain)

# One very long note takes it all back.
retraction = "retract " + " + ".join(FRAGMENTS)
assert run("vessels finds notes", chain + [retraction], 0) == run("vessels finds notes", [], 0)
