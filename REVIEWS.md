# Reviews

## 2027-01-08, at 83c9506
Two bugs, both in reading a finds list whose descriptions have several lines. I found none in the
groups, the pots, the counts or `--min-fragments`.

### What I tried
- `vessels`, `vessels --min-fragments N` and `pots` against a model of my own, on 1,500 random digs
  with abbreviations, retractions, ties, 18-digit bags and shuffled columns. Every report and exit
  code matched.
- About 120 odd inputs: rims, encodings, line ends, dittos, stray quotes, files cut short, doubled or
  swapped, and wrong values of N.
- Pipes, links, an empty environment, a stray join_notes.py, a missing main.foreign and a full disk.
- 100,000 fragments in 13 shapes of dig, each in 3 s or less, and a million in 14 s.

### Bug 1: an unclosed description of two lines loses a fragment, and an excess rim goes unflagged
The finds list, where 1041.1's description lacks its closing quote:

    fragment,description,layer,clay,rim
    1041.1,"rim sherd
    sooted,101,grey,60
    1041.2,wall 2",104,red,5
    1041.3,rim sherd,101,,60

The notes are `1041.1 + .3`.

**Right answer:** no report, and exit code 2. That's what the same slip gives if the description is
on one line, or in the last column. README.md warns only that a stray quote can hide "a row that has
a mistake of its own". 1041.2's fragment and cells are sound, apart from the inch mark that closes
the stray quote. With the quotes mended, 1041.2 is listed, and vessel 1041.1 is flagged for 120%.

**What it did:** `vessels` exits with 0, with no warning, and prints

    vessel 1041.1: rim 65%; clay red; layers 101, 104

1041.2 is nowhere, and 1041.1 has taken its layer, clay and rim. Layers 101 and 104 are falsely
linked. `pots` exits with 0 too, and gives `total: fragments 2; rim 65%; pots 1` where the mended
list has `fragments 3; rim 125%; pots 2`.

The same happens if 1041.2's description is a bare ditto mark, `"`, which NOTES.md says is refused in
any column. 1041.2 is also lost if the row above it is one line with a stray quote and a cell too
few: `1041.1,"rim sherd,101,grey`.

### Bug 2 (minor): a sound finds list is refused because a rim has decimals
The finds list, as a spreadsheet saves it, with any notes:

    fragment,description,layer,clay,rim
    1041.1,"Rim sherd, everted, sooted, worn
    Drawn, photographed",101,grey,12.5

**Right answer:** a report with `fragment 1041.1: rim 12.5%; clay grey; layer 101`. It's read if the
rim is 12. A description may have several lines, and NOTES.md refuses a row only if two of its lines
have a fragment's number. This row names one fragment, and 12.5 is its own rim.

**What it did:** exit code 2, and `finds line 2: this row runs on into the rows below it, so look for
a stray quote`. There's no stray quote to find.

### For the owner to decide
README.md or NOTES.md names each of these gaps. I saw each happen.
- **A ditto typed as a bare `""` is a blank.** With the rows `1.1,101,grey,`, `1.2,104,red,` and
  `1.3,"","",`, the note `1.1 + .3` gives a sound grey vessel and exit code 0. The registrar meant red
  from layer 104, so mixed clays and a link between layers are missed.
- **A description with a list of measurements is refused.** With the description last,
  `1041.1,101,grey,5,"rim sherd` and then `wall in mm, 4.5, 5.5, 6.0, 6.5"` gives bug 2's message,
  since 4.5 could be a fragment. Refusing every line break in a cell, with a message that says so,
  would settle this and both bugs, at the cost of descriptions of several lines.
- **`--min-fragments` can turn exit code 1 into 0.** With `1.1 ~ .2` and `1.1 ! .2`, a minimum of 2
  prints `none` under Contradictions, and nothing says that one was hidden. The ticket asks for this.
- **A small flagged vessel is still listed under `--min-fragments`,** with exit code 1, though the
  ticket would hide it. That's the open question in NOTES.md. I'd keep it, since SPEC.md says "always".

The three limits in README.md, which the owner has already accepted, still give wrong answers with
no warning: `1099.1 + '01.1` joins 1001.1, two clays written `do.` count as the same, and a stray
quote hides a row whose fragment is mistyped.
