# Reviews

## 2027-01-08, at 83c9506
Two bugs, both in reading a finds list whose descriptions have several lines. I found none in the
groups, the pots, the counts or `--min-fragments`.

### What I tried
- `vessels`, `vessels --min-fragments N` and `pots` against a model of my own, on 1,500 random digs
  with abbreviations, retractions, ties, 18-digit bags and shuffled columns. Every report and exit
  code matched.
- About 120 odd inputs: rims, encodings, line ends, dittos, stray quotes, files cut short, doubled or
  swapped, and wrong values of N.
- Pipes, links, an empty environment, a stray join_notes.py, a missing main.foreign and a full disk.
- 100,000 fragments in 13 shapes of dig, each in 3 s or less, and a million in 14 s.

### Bug 1: an unclosed description of two lines loses a fragment, and an excess rim goes unflagged
The finds list, where 1041.1's description lacks its closing quote:

    fragment,description,layer,clay,rim
    1041.1,"rim sherd
    sooted,101,grey,60
    1041.2,wall 2",104,red,5
    1041.3,rim sherd,101,,60

The notes are `1041.1 + .3`.

**Right answer:** no report, and exit code 2. That's what the same slip gives if the description is
on one line, or in the last column. README.md warns only that a stray quote can hide "a row that has
a mistake of its own". 1041.2's fragment and cells are sound, apart from the inch mark that closes
the stray quote. With the quotes mended, 1041.2 is listed, and vessel 1041.1 is flagged for 120%.

**What it did:** `vessels` exits with 0, with no warning, and prints

    vessel 1041.1: rim 65%; clay red; layers 101, 104

1041.2 is nowhere, and 1041.1 has taken its layer, clay and rim. Layers 101 and 104 are falsely
linked. `pots` exits with 0 too, and gives `total: fragments 2; rim 65%; pots 1` where the mended
list has `fragments 3; rim 125%; pots 2`.

The same happens if 1041.2's description is a bare ditto mark, `"`, which NOTES.md says is refused in
any column. 1041.2 is also lost if the row above it is one line with a stray quote and a cell too
few: `1041.1,"rim sherd,101,grey`.

### Bug 2 (minor): a sound finds list is refused because a rim has decimals
The finds list, as a spreadsheet saves it, with any notes:

    fragment,description,layer,clay,rim
    1041.1,"Rim sherd, everted, sooted, worn
    Drawn, photographed",101,grey,12.5

**Right answer:** a report with `fragment 1041.1: rim 12.5%; clay grey; layer 101`. It's read if the
rim is 12. A description may have several lines, and NOTES.md refuses a row only if two of its lines
have a fragment's number. This row names one fragment, and 12.5 is its own rim.

**What it did:** exit code 2, and `finds line 2: this row runs on into the rows below it, so look for
a stray quote`. There's no stray quote to find.

### For the owner to decide
README.md or NOTES.md names each of these gaps. I saw each happen.
- **A ditto typed as a bare `""` is a blank.** With the rows `1.1,101,grey,`, `1.2,104,red,` and
  `1.3,"","",`, the note `1.1 + .3` gives a sound grey vessel and exit code 0. The registrar meant red
  from layer 104, so mixed clays and a link between layers are missed.
- **A description with a list of measurements is refused.** With the description last,
  `1041.1,101,grey,5,"rim sherd` and then `wall in mm, 4.5, 5.5, 6.0, 6.5"` gives bug 2's message,
  since 4.5 could be a fragment. Refusing every line break in a cell, with a message that says so,
  would settle this and both bugs, at the cost of descriptions of several lines.
- **`--min-fragments` can turn exit code 1 into 0.** With `1.1 ~ .2` and `1.1 ! .2`, a minimum of 2
  prints `none` under Contradictions, and nothing says that one was hidden. The ticket asks for this.
- **A small flagged vessel is still listed under `--min-fragments`,** with exit code 1, though the
  ticket would hide it. That's the open question in NOTES.md. I'd keep it, since SPEC.md says "always".

The three limits in README.md, which the owner has already accepted, still give wrong answers with
no warning: `1099.1 + '01.1` joins 1001.1, two clays written `do.` count as the same, and a stray
quote hides a row whose fragment is mistyped.

## 2027-01-08, second review, at ab2a6a1
Three more bugs, each of which takes a rare case. The code is as the review above saw it, so its two
bugs are still open, and these are numbered after them.

### What I tried
- The Python writer: 200,000 random notes came back whole through its reader and through `expand`.
  The two readers never disagreed on 949,000 short or damaged lines.
- The Python process: killed, short of memory, paused for 70 s, and 40 runs at once. Signals to the
  program left no process behind. Closed and non-blocking streams, `PYTHON*` variables, odd folder
  names, and a finds list replaced during a run gave no wrong report.
- 8,100 finds lists with bare dittos or stray quotes that still pass for CSV, with one line to a row
  and no cell missing or extra. All were refused.
- Odd names, rims and ditto signs, padded bags, and retracting part of a chain.
- 100,000 mistakes at once, a million blank rows, 16,384 columns and a 60 MB comment, each in about
  a second or less. Only two vessels with 4,000 clays each and 4,000 resemblances between them were
  slow, at 45 s. No real dig has those, so I don't count it.

### Bug 3: two bare dittos side by side can shift a row, and an excess rim goes unflagged
The finds list, where 1041.2 has dittos for its trench and area, and a comma after its last cell:

    fragment,trench,area,layer,clay,rim
    1041.1,A,north,101,,60
    1041.2,",",101,grey,60,

The notes are `1041.1 + .2`.

**Right answer:** no report, and exit code 2. NOTES.md says that a bare `"` is refused in any column.
It takes both slips, since the dittos alone are refused, and so is the comma alone. With the row
mended, vessel 1041.1 is flagged for 120%.

**What it did:** `vessels` exits with 0, with no warning, and prints

    vessel 1041.1: rim 60%; clay 60; layers 101, grey

1041.2's rim is lost, and layer 101 is linked to a layer `grey`. Unlike bug 1, no cell has a line
break, so refusing those wouldn't settle it.

### Bug 4 (minor): the program panics if the old reader's process dies
Put `1041.1 + .2` on each of 200,000 lines of a file `notes`, and run

    STET_FOREIGN_MB=50 tmp/main expand notes

Or run any of the three commands on those notes with no limit, and `kill -9` its `python3` process
after half a second, as the system may when it's short of memory.

**Right answer:** no report, and exit code 3, which README.md gives for when "the old one fails".
That's what a limit of 100 gives, with `the old reader failed: MemoryError`.

**What it did:** exit code 101 and a stack trace. After the kill, that begins `stopped: Panic at
std/foreign.stet:193 "A call of foreign code failed. …"`. No report is printed.

### Bug 5 (minor): a description between two line breaks is refused as a ditto mark
The finds list, as a spreadsheet saves a description that was pasted with a line break at each end.
The notes are empty.

    fragment,layer,clay,rim,description
    1041.1,101,grey,5,"
    rim sherd, everted, sooted, worn, drawn
    "

**Right answer:** a report with `fragment 1041.1: rim 5%; clay grey; layer 101`. A description may
have several lines, and this one names no fragment, so it can't be hiding a row. It's read without
`, drawn`, or without the first line break.

**What it did:** exit code 2, and `finds line 2: a ditto mark (") would hide the rows after it, so
write the cell in full`. The spreadsheet shows no such mark. Unlike bug 2, no decimal is involved.

### For the owner to decide
Each of these follows README.md or NOTES.md, and I saw each happen.
- **Rims written as fractions pass for percentages.** Two joined sherds with `0.6` each give
  `rim 1.2%` and exit code 0, where the registrar meant 120%.
- **Names that look the same can differ.** If a pasted `fine grey` has a no-break space, a sound
  vessel is flagged with `1.1 is fine grey, 1.2 is fine grey`. The same in `pit 4` gives two rows for
  that layer in `pots`. Layers `009` and `9` are listed as linked, though bags 009 and 9 are one bag.
- **The word `unknown` is a known clay.** Alone it prints as a blank does, `clay unknown`, but joined
  to a grey sherd it's flagged for mixing clays. A layer `unknown` or `u/s` is linked to real ones.
- **A ditto typed as `´´`, `˝` or two backticks is a name,** as `do.` is. Two such sherds, meant as
  grey and red, join with exit code 0.
- **A padded bag's zeros don't count toward an abbreviation's limit.** `0099.1 + '101.1` is refused
  since it "has to be shorter than the bag number before it", though as written it is.
