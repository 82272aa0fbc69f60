#!/usr/bin/env python3
"""Runs the built program, $PROGRAM, on a dig far larger than a real one."""

import os
import re
import subprocess
import sys

COUNT = int(sys.argv[1]) if len(sys.argv) > 1 else 100_000
FRAGMENTS = [f"{1000 + at // 10}.{at % 10}" for at in range(COUNT)]


def run(arguments, notes, exit_code):
    with open("notes", "w") as file:
        file.write("\n".join(notes))
    result = subprocess.run([os.environ["PROGRAM"], *arguments.split()], capture_output=True, text=True)
    assert (result.returncode, result.stderr) == (exit_code, ""), (result.returncode, result.stderr[:500])
    return result.stdout


def groups_in(report):
    """Reads back every group that the report prints."""
    vessels, unjoined = report.split("\n\n")[:2]
    joined = [line.split(", ") for line in re.findall(r"^    (.*)", vessels, re.M)]
    return joined + [[fragment] for fragment in re.findall(r"^  fragment (.*?):", unjoined, re.M)]


def list_finds(cells_at):
    with open("finds", "w") as file:
        file.write("fragment,layer,clay,rim\n")
        file.writelines(f"{fragment},{cells_at(at)}\n" for at, fragment in enumerate(FRAGMENTS))


def pot_sections(notes, exit_code):
    """Returns the lines of each section that `pots` prints, without their indentation."""
    sections = run("pots finds notes", notes, exit_code).split("\n\n")
    return [[line.strip() for line in section.splitlines()[1:]] for section in sections]


list_finds(lambda at: f"{at % 1000},grey,10")

# Each bag holds exactly one pot, and resembles the next bag's.
pots = [f"{bag}.0+.1+.2+.3+.4+.5+.6+.7+.8+.9" for bag in range(1000, 1000 + COUNT // 10)]
alike = [f"{a} ~ {b}" for a, b in zip(FRAGMENTS[::10], FRAGMENTS[10::10])]
bags = [FRAGMENTS[at:at + 10] for at in range(0, COUNT, 10)]
report = run("vessels finds notes", pots, 0)
assert report.count(": rim 100%;") == COUNT // 10 and groups_in(report) == bags
assert report.split("Layers linked by joins")[1].count("vessel ") == len(bags)
report = run("vessels finds notes", pots + alike, 1)
assert report.count("full rim, 200%") == len(alike) and groups_in(report) == bags
assert report.count(" may belong with ") == 2 * len(alike)

# A minimum that every bag reaches changes nothing, and one that none reaches leaves them all out.
assert run("vessels --min-fragments 10 finds notes", pots + alike, 1) == report + "\nLeft out\n  none\n"
report = run("vessels --min-fragments 11 finds notes", pots + alike, 0)
assert report.count("\n  none\n") == 5
assert report.endswith(f"\nLeft out\n  groups {len(bags)}; fragments {COUNT}; rim {COUNT * 10}%\n")

# If only the first half of the bags are mended, those remain, with one resemblance to a stray sherd.
half = len(bags) // 2
report = run("vessels --min-fragments 2 finds notes", pots[:half] + alike, 1)
assert groups_in(report) == bags[:half] and report.count(" may belong with ") == 2 * half
strays = COUNT - 10 * half
assert report.endswith(f"\nLeft out\n  groups {strays}; fragments {strays}; rim {strays * 10}%\n")

# One chain joins everything, a note at a time and last fragment first.
chain = [f"{a} + {b}" for a, b in zip(FRAGMENTS, FRAGMENTS[1:])][::-1]
citations = [f"line {number}: {note}" for number, note in enumerate(chain, 1)]
report = run("vessels finds notes", chain, 1)
assert f"vessel 1000.0 (flagged): rim {COUNT * 10}%" in report and groups_in(report) == [FRAGMENTS]
assert re.findall(r"([0-9.]+) has 10%", report) == FRAGMENTS
assert re.findall(r"^      (.*)", report, re.M) == citations
assert run("expand notes", chain, 0).splitlines() == citations

# It's flagged with all its notes even if it's left out.
report = run("vessels --min-fragments 1000000 finds notes", chain, 1)
assert groups_in(report) == [] and re.findall(r"^      (.*)", report, re.M) == citations

# One very long note takes it all back.
retraction = "retract " + " + ".join(FRAGMENTS)
report = run("vessels finds notes", chain + [retraction], 0)
assert report == run("vessels finds notes", [], 0)
assert groups_in(report) == [[fragment] for fragment in FRAGMENTS]

# One chain of resemblances is one pot. Each fragment has a layer of its own, and one has a clay.
likenesses = [note.replace("+", "~") for note in chain]
names = ", ".join(f"fragment {fragment}" for fragment in FRAGMENTS)
layers = ", ".join(str(at) for at in range(COUNT))
list_finds(lambda at: f"{at},{'grey' if at == COUNT - 1 else ''},")
assert pot_sections(likenesses, 0) == [
    [f"pot 1000.0: rim 0%; clay grey; layers {layers}", names],
    ["none"],
    ["none"],
    [f"layer {at}, clay grey: fragments 1; rim 0%; pots {int(at == 0)}" for at in range(COUNT)],
    [f"{title}: fragments {COUNT}; rim 0%; pots 1" for title in ["clay grey", "total"]],
]

# With a tenth of a rim each the chain is doubtful, and each fragment is a pot.
list_finds(lambda at: f"{at},grey,10")
assert pot_sections(likenesses, 1) == [
    ["none"],
    [f"chain 1000.0: rim {COUNT * 10}%; clay grey; layers {layers}", names]
    + ["has more than one full rim", "was formed by"]
    + [citation.replace("+", "~") for citation in citations],
    ["none"],
    [f"layer {at}, clay grey: fragments 1; rim 10%; pots 1" for at in range(COUNT)],
    [f"{title}: fragments {COUNT}; rim {COUNT * 10}%; pots {COUNT}" for title in ["clay grey", "total"]],
]
