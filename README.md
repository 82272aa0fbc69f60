# Potsherd Join Note Reader

On a dig, the finds registrar notes which broken pieces of pottery fit together, which probably
belong together, and which can't share a pot. `potsherd` reads those notes and the list of finds. It
gathers the fragments into vessels, points out contradictions, shows which layers the joins link,
and counts the pots. It replaces the older reader in python/join_notes.py, which still reads every
note too, as a check.

## An example
The finds list, example/finds.csv, gives each fragment's layer, its clay, and its share of a full
rim in percent. A fragment is written `BAG.PIECE`.

    fragment,layer,clay,rim
    1041.1,101,grey,20
    1041.2,101,grey,
    1057.3,104,grey,12.5
    1057.4,104,grey,
    1102.1,110,red,60
    1102.2,110,red,55

In the notes, example/notes.txt, `+` means "joins" and `~` means "probably belongs with". Bag
numbers are abbreviated, so the first line is about 1041.1, 1041.2, 1057.3 and 1057.4.

    1041.1 + .2 + '57.3 ~ .4    # a grey jar
    1057.4 + '102.1
    1102.1 + .2
    retract 1057.4 + '102.1     # the break doesn't match

Build the program, which needs Python 3.11, and run it. If you move it, keep the folder main.foreign
beside it.

    stet build
    tmp/main vessels example/finds.csv example/notes.txt

It prints this report, and exits with 1 because vessel 1102.1 has too much rim to be one pot.

    Vessels
      vessel 1041.1: rim 32.5%; clay grey; layers 101, 104
        1041.1, 1041.2, 1057.3
      vessel 1102.1 (flagged): rim 115%; clay red; layer 110
        1102.1, 1102.2

    Unjoined fragments
      fragment 1057.4: rim 0%; clay grey; layer 104

    Resemblances between groups
      vessel 1041.1 may belong with fragment 1057.4, by line 1: 1057.3 ~ 1057.4

    Contradictions
      vessel 1102.1
        has more than one full rim, 115%: 1102.1 has 60%, 1102.2 has 55%
        was formed by
          line 3: 1102.1 + 1102.2

    Layers linked by joins
      layers 101, 104: vessel 1041.1

A *vessel* is two or more fragments that joins connect, and it's named after the lowest of them. A
*group* is a vessel or an unjoined fragment. A vessel is *flagged* if it has more than one full rim,
more than one known clay, or two fragments that can't share a pot. The *contradictions* are the
flagged vessels, the resemblances between groups that can't be one pot, and the retractions of
something that no earlier line says. Layers are *linked* if one vessel has fragments from each.

## Commands
| Command | What it does |
|-|-|
| `vessels FINDS NOTES` | It prints the report above. |
| `vessels --min-fragments N FINDS NOTES` | It [leaves out the small groups](#leaving-out-the-small-groups). |
| `pots FINDS NOTES` | It [counts the pots](#counting-pots) by layer and clay. |
| `expand NOTES` | It lists what each note says in full. |

## Exit codes
| Code | Meaning |
|-|-|
| 0 | All is well. |
| 1 | The report lists a contradiction or a doubtful chain. |
| 2 | The command line or a file has a mistake, or Python couldn't start. There's no report. |
| 3 | The two readers disagree, or the old one failed. There's no report. |
| 4 | The output couldn't be written. |

The code is 2 if main.foreign is missing, or if Python dies before it has started. It's 3 if Python
is killed or runs out of memory as it reads, and then a stack trace may come above the message
`the old reader failed`.

## The notes
Each line is one note, and `#` starts a comment. A statement *stands* unless a later line retracts
it.

| Write | To say |
|-|-|
| `1041.1 + 1041.2` | They physically join. |
| `1041.1 ~ 1041.2` | They probably belong together. Such a *resemblance* never merges groups. |
| `1041.1 ! 1041.2` | They can't share a pot. |
| `1041.1 + .2` | `.2` is in the same bag as the fragment before it. |
| `1041.1 + '57.3` | `'57` replaces the last digits of the bag before it, so this is 1057.3. |
| `1041.1 + .2 ~ .3` | Each sign speaks of just its two neighbours. |
| `retract 1041.1 + .2` | No earlier line's `1041.1 + 1041.2` counts, either way round. Any sign can be retracted. |

## The finds list
It's a CSV file with the columns `fragment`, `layer`, `clay` and `rim`, in any order. Other columns
are ignored. Leave `rim` blank for a body sherd, and leave `layer` or `clay` blank if it isn't
known. Write each layer and clay in full, and not as a ditto. In a spreadsheet, keep `fragment` as
text, or 1041.10 will be saved as 1041.1.

- **A row is one line.** A cell with a line break of any kind is refused, in any column or in the
  header. The message gives the line where the row starts. Take the break out, or if there's none,
  look there for a stray quote.
- **A cell can't begin with a comma,** apart from spaces. That's what two bare dittos in a row look
  like, so it's refused as a ditto mark, in any column or in the header. A cell may have commas
  elsewhere, and a bare `""` is a blank.
- **A layer or clay that's just the word `unknown` is a blank,** in any mix of capitals and small
  letters. `unknown ware`, `u/s` and `?` are names.

If a layer or clay has a comma or a semicolon, or begins with `"`, the reports put it in double
quotes, with each `"` inside doubled. So `layers 3, "1, 2"` is two layers. The added quotes change
no order.

## Leaving out the small groups
`vessels --min-fragments N` leaves out each group that has fewer than N fragments, and adds those up
in a last section, Left out. N is a whole number from 1 to 1000000, and the option may come before
or after the files. With 3, the example gives
[this report](example/vessels-min-fragments-3.txt).

- A resemblance is listed, with any contradiction, if at least one of its two groups remains.
- A flagged vessel is under Contradictions however small it is. So is every retraction of something
  that no earlier line says.
- A small group counts under Left out even if it's named in one of those ways.
- Only the vessels that remain link layers.

The exit code goes by the contradictions that are listed. All the input is still checked, so a
mistake about a small group is refused.

## Counting pots
A *chain* is two or more groups that standing resemblances connect, directly or through others, and
it's named after its lowest fragment. It's *doubtful* if it would be flagged as one vessel.
Otherwise it's a *probable pot*, and counts as one. Every other group counts as one pot too, even if
it's flagged or in a doubtful chain.

`pots` lists the probable pots, the doubtful chains and the same contradictions as `vessels`. Then
it counts the fragments, rim and pots by layer and by clay. The example gives
[this report](example/pots.txt).

A fragment and its rim count in the fragment's own layer. A pot counts once, in the known layer that
has most of its fragments, so a row may have `pots 0`. Both count under the pot's clay.

`vessels` judges each resemblance alone, so it may pass notes in which `pots` finds a doubtful
chain. [NOTES.md](NOTES.md) has the finer rules of both commands.

## Limits to watch for
- An abbreviation never carries. After bag 1099, `'01` is 1001 and not 1101, and there's no warning
  if that fragment is listed.
- Names are compared as they're spelled, so `Grey`, `grey` and `?` are three names.
- A stray quote can still shift the cells of a row that also has a cell too many, with no warning.
- A rim is always in percent, so `0.6` is 0.6% and not 60%.

## What's proved
The proofs start once a line has been read as a note, and a row as a find. They don't rule out a
crash, or running out of memory.

- **What has been read is used.** Every statement counts, and each line below the header gives
  exactly one find unless its cells are all blank. If the header and every line can be read, and the
  readers agree, the input is refused only for a fragment that's listed twice, or for a standing
  statement about an unlisted fragment or about a fragment and itself.
- **Each fragment is in exactly one group.** Two share a group exactly when standing joins connect
  them. A retracted statement has no effect on the groups, resemblances, chains, pots or counts.
- **It works out just the right** flagged vessels, resemblances between groups, contradictions,
  linked layers, chains and pots, as this page and NOTES.md define them, and misses none.
- **Each count has every fragment, its rim and every pot once,** in the right row, and adds up to
  the total.
- **`--min-fragments` leaves out just what's described above.** The groups that remain are as in the
  full report, and add up to the whole finds list with those that are left out. Left out is printed
  exactly when the option is given, and says `none` exactly when every group remains.
- **Vessels and Unjoined fragments name each remaining fragment once,** under its own group, and
  just the flagged vessels are marked there.
- **Contradictions has every flagged vessel,** with each join that formed it and that join's line,
  and says so if it has more than one full rim. `pots` prints the same section as plain `vessels`.
- **Once a report is printed, the exit code is 1** if it lists a contradiction or a doubtful chain,
  and otherwise 0.

The two readers' agreement is checked on every run. It's proved that Python is handed every line
whole, and that no result is printed unless its answers are the new reader's. Nothing is proved
about the Python itself, including src/old_notes.py.

## What's only tested
- Reading one note, the header or one row is only tested. That includes ditto marks, odd line breaks
  and the word `unknown`.
- So is all the printing that isn't named above. No printed rim, clay, layer or count is proved, nor
  any other reason, nor that each resemblance, wrong retraction, link between layers, chain and row
  gets its line.
- So is the order of vessels, chains, rows and layers, and with it which layer gets a pot when two
  tie, and that a count has no row without a fragment.
- So are the command line, what `expand` prints, the messages for mistakes, and exit codes 2 to 4.

The tests compare the two readers on generated and damaged notes, and whole reports with those of a
plain model. Scripts run 100,000 fragments through each command, and kill Python as it reads. To
check everything, run `stet prove --thorough` and then `stet test --thorough --scripts`.
