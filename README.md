# Potsherd Join Note Reader

`potsherd` reads a registrar's mending notes and a list of finds. It gathers the fragments into
vessels, and lists those, the contradictions, and the layers that joins link. It also counts the
pots by layer and clay. It replaces the Python reader in python/join_notes.py, which still reads
every line too, as a check.

    stet build    # needs Python 3.11; keep the folder main.foreign beside the program
    tmp/main vessels example/finds.csv example/notes.txt
    tmp/main pots example/finds.csv example/notes.txt
    tmp/main expand example/notes.txt    # lists what each note says in full

With these notes,

    1041.1 + .2 + '57.3 ~ .4    # a grey jar
    1057.4 + '102.1
    1102.1 + .2
    retract 1057.4 + '102.1     # the break doesn't match

`vessels` prints:

    Vessels
      vessel 1041.1: rim 32.5%; clay grey; layers 101, 104
        1041.1, 1041.2, 1057.3
      vessel 1102.1 (flagged): rim 115%; clay red; layer 110
        1102.1, 1102.2

    Unjoined fragments
      fragment 1057.4: rim 0%; clay grey; layer 104

    Resemblances between groups
      vessel 1041.1 may belong with fragment 1057.4, by line 1: 1057.3 ~ 1057.4

    Contradictions
      vessel 1102.1
        has more than one full rim, 115%: 1102.1 has 60%, 1102.2 has 55%
        was formed by
          line 3: 1102.1 + 1102.2

    Layers linked by joins
      layers 101, 104: vessel 1041.1

It exits with 0 if all is well, and with 1 if the report has a contradiction. It gives no report if
the input has a mistake or Python can't start, as when main.foreign is missing (2), or if the
readers disagree or the old one fails (3). That includes its being killed or running out of memory
as it reads, when Stet may log a stack trace above `the old reader failed`. 4 means that the output
couldn't be written.

Wherever a report prints a layer or clay that has a comma or a semicolon, or begins with `"`, it's
in double quotes, with each `"` inside doubled. So `layers 3, "1, 2"` is two layers. The added
quotes change no order.

## Leaving out the small groups
`vessels --min-fragments N` leaves out each group that has fewer than N fragments, by its standing
joins. N is a whole number from 1 to 1000000, and the option may come before or after the files.

    tmp/main vessels --min-fragments 3 example/finds.csv example/notes.txt

prints:

    Vessels
      vessel 1041.1: rim 32.5%; clay grey; layers 101, 104
        1041.1, 1041.2, 1057.3

    Unjoined fragments
      none

    Resemblances between groups
      vessel 1041.1 may belong with fragment 1057.4, by line 1: 1057.3 ~ 1057.4

    Contradictions
      vessel 1102.1
        has more than one full rim, 115%: 1102.1 has 60%, 1102.2 has 55%
        was formed by
          line 3: 1102.1 + 1102.2

    Layers linked by joins
      layers 101, 104: vessel 1041.1

    Left out
      groups 2; fragments 3; rim 115%

- A resemblance is listed, with any contradiction, if at least one of its two groups remains.
- A flagged vessel is under Contradictions however small it is, as 1102.1 is here. So is every
  retraction of something that no earlier line says.
- A small group counts under Left out even if it's named in one of those ways.

The exit code is 1 if the printed report lists a contradiction. All the input is still checked, so a
mistake about a small group is refused. A wrong N gives no report, and exit code 2.

## Counting pots
A *chain* is two or more groups (vessels and unjoined fragments) that standing resemblances connect,
directly or through others. It's *doubtful* if, taken whole, it has more than one full rim, more
than one known clay, or two fragments that can't share a pot. Otherwise it's a *probable pot*, and
counts as one. Every other group counts as one pot too, even if it's flagged or in a doubtful chain.

With the same files, `pots` prints:

    Probable pots
      pot 1041.1: rim 32.5%; clay grey; layers 101, 104
        vessel 1041.1, fragment 1057.4

    Doubtful chains
      none

    Contradictions
      vessel 1102.1
        has more than one full rim, 115%: 1102.1 has 60%, 1102.2 has 55%
        was formed by
          line 3: 1102.1 + 1102.2

    Count by layer
      layer 101, clay grey: fragments 2; rim 20%; pots 1
      layer 104, clay grey: fragments 2; rim 12.5%; pots 0
      layer 110, clay red: fragments 2; rim 115%; pots 1

    Count by clay
      clay grey: fragments 4; rim 32.5%; pots 1
      clay red: fragments 2; rim 115%; pots 1
      total: fragments 6; rim 147.5%; pots 2

A fragment counts in its own layer, and under its pot's clay. A pot counts once, in the known layer
that has most of its fragments, so a row may have `pots 0`. NOTES.md has the finer rules.

`pots` exits with 1 if there's a doubtful chain or a contradiction, and otherwise as `vessels` does.
`vessels` judges each resemblance alone, so it may pass notes in which `pots` finds a doubtful
chain.

## The notes
Each line is one note, and `#` starts a comment. A fragment is `BAG.PIECE`.

| Write | To say |
|-|-|
| `1041.1 + 1041.2` | They physically join. |
| `1041.1 ~ 1041.2` | They probably belong together. This never merges groups. |
| `1041.1 ! 1041.2` | They can't share a pot. |
| `1041.1 + .2` | `.2` is in the same bag as the fragment before it. |
| `1041.1 + '57.3` | `'57` replaces the last digits of the bag before it, so this is 1057.3. |
| `1041.1 + .2 ~ .3` | Each sign speaks of just its two neighbours. |
| `retract 1041.1 + .2` | No earlier line's `1041.1 + 1041.2` counts, either way round. Any sign can be retracted. |

## The finds list
It's a CSV file with the columns `fragment`, `layer`, `clay` and `rim`, as in example/finds.csv.
`rim` is the fragment's share of a full rim, in percent. Leave it blank for a body sherd, and leave
`layer` or `clay` blank if it isn't known. In a spreadsheet, keep `fragment` as text, or 1041.10
will be saved as 1041.1. Write each layer and clay in full, and not as a ditto.

- **A row is one line.** A cell with a line break of any kind is refused, in any column or in the
  header. The message gives the line where the row starts. Take the break out, or if there's none,
  look there for a stray quote.
- **A cell can't begin with a comma,** apart from spaces. That's what two bare dittos in a row look
  like, so it's refused as a ditto mark, in any column. A cell may have commas elsewhere, and a bare
  `""` is a blank.
- **A layer or clay that's just the word `unknown` is a blank,** in any mix of capitals and small
  letters. `unknown ware`, `u/s` and `?` are names.

## Limits to watch for
- An abbreviation never carries. After bag 1099, `'01` is 1001 and not 1101, and there's no warning
  if that fragment is listed.
- Names are compared as they're spelled, so `Grey`, `grey` and `?` are three names.
- A stray quote can still shift the cells of a row that also has a cell too many, with no warning.
- A rim is always in percent, so `0.6` is 0.6% and not 60%.

## What's proved
The proofs start once a line has been read as a note, and a row as a find. They cover the groups,
pots and counts that are worked out from those. Printing them is only tested, apart from what's
named below, so no printed rim, clay, layer or count is proved. The proofs don't rule out a crash,
or running out of memory.

**What has been read is used.**
- Each line below the header gives exactly one find, unless its cells are all blank, and no fragment
  is there twice. So a stray quote can't hide a line.
- Every statement of every note is taken into account, with the number of its line.
- A finds list is refused only if it has no header, one of its lines can't be read, or it lists a
  fragment twice.
- Notes that both readers accept, and read alike, are refused only for a line break other than LF or
  CR LF, or for a standing statement about an unlisted fragment, or about a fragment and itself.

**The groups keep the rules,** which src/rules.stet and the claims on `Assembly` state.
- Every listed fragment is in exactly one group.
- Two fragments share a group exactly when joins that haven't been retracted connect them. So
  resemblance never merges groups.
- A group is flagged exactly when it has more than one full rim, mixes clays, or holds fragments
  that can't share a pot.
- The groups and resemblances are the same as if a retracted join had never been noted.
- Every resemblance between two groups is found. It's a contradiction in just three cases: each
  group has some rim, and together they have more than one; each has a known clay, and they share
  none; or a `!` keeps them apart.
- A retraction is a contradiction exactly when no earlier line says its statement.
- Layers are linked exactly when one vessel has fragments from each.

**`vessels` prints every fragment and every flag.**
- Each fragment is named once, under its own group, in Vessels or Unjoined fragments, unless
  `--min-fragments` leaves that group out. Just the flagged vessels are marked there.
- Each flagged vessel, however small, is under Contradictions, with every join that formed it and
  that join's line. If it has more than one full rim, the report says so.
- Once the report is printed, the exit code is 1 if it lists a contradiction, and otherwise 0.

**`--min-fragments N` leaves out just the small groups.**
- A group remains exactly when it has at least N fragments. Its name, fragments, figures and order
  are as in the full report.
- A resemblance is kept exactly when at least one of its groups remains. Only vessels that remain
  link layers.
- The fragments and rim that are left out, with those that remain, add up to the whole finds list.
- The report ends with Left out exactly when the option is given. It says `none` exactly when every
  group remains.

**The pots keep the rules,** which src/rules.stet and the claims on `Census` state.
- A chain is all the groups that standing resemblances connect, and no chain is missed. It's
  doubtful exactly when, taken whole, it has more than one full rim, mixes clays, or holds fragments
  that can't share a pot.
- Two groups count as one pot exactly when they're in one chain that isn't doubtful. So resemblance
  never makes a pot that couldn't exist. No group is changed, or split between pots.
- Each count has every fragment, its rim and every pot exactly once, and adds up to the total.
- A fragment counts in its own layer, and a pot in the known layer that has most of its fragments.
  Both count under the pot's clay.
- The chains, pots and counts are the same as if a retracted statement had never been noted.
- `pots` prints the same Contradictions as `vessels` does without `--min-fragments`. It exits with 1
  if there's a doubtful chain or a contradiction, and otherwise 0.

## What's checked on every run
The new reader and the Python one have to expand every line in the same way. It's proved that
Python is handed the file's lines whole, comments included, and that no result is printed unless its
answers are the new reader's. Nothing is proved about the Python, or about src/old_notes.py, which
converts its answers.

## What's only tested
- What one line of shorthand, the header or one row means, and which of those can't be read. That
  includes noticing ditto marks and odd line breaks, and reading `unknown` as a blank.
- Every rim, clay, layer and count as it's printed, including those under Left out, and the quotes
  around a name.
- The reasons that are printed for a contradiction or a doubtful chain, apart from a vessel's having
  more than one full rim.
- That each resemblance, wrong retraction, set of linked layers, chain and row of a count gets its
  line in the report, and what that line says.
- That a count has no row without a fragment.
- The order of vessels, chains, rows and layers, and so which layer gets a pot when two tie.
- Reading the command line, what `expand` prints, the messages for mistakes, and exit codes 2 to 4.

The two readers are compared on generated and damaged notes. Both reports are compared whole with a
plain model's, on generated digs and on four of 400 fragments. So is the report under
`--min-fragments`, on generated digs and on one of those four. A script runs 100,000 fragments
through each command, which takes about two seconds, and reads every one of them back. Another
kills Python during each command, and starves it of memory.
