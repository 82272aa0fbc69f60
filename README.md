# Potsherd Join Note Reader

`potsherd` reads a registrar's mending notes and a list of finds. It gathers the fragments into
vessels, and lists those, the contradictions, and the layers that joins link. It replaces the Python
reader in python/join_notes.py, which still reads every line too, as a check.

    stet build    # needs Python 3.11; keep the folder main.foreign beside the program
    tmp/main vessels example/finds.csv example/notes.txt
    tmp/main expand example/notes.txt    # lists what each note says in full

With these notes,

    1041.1 + .2 + '57.3 ~ .4    # a grey jar
    1057.4 + '102.1
    1102.1 + .2
    retract 1057.4 + '102.1     # the break doesn't match

`vessels` prints:

    Vessels
      vessel 1041.1: rim 32.5%; clay grey; layers 101, 104
        1041.1, 1041.2, 1057.3
      vessel 1102.1 (flagged): rim 115%; clay red; layer 110
        1102.1, 1102.2

    Unjoined fragments
      fragment 1057.4: rim 0%; clay grey; layer 104

    Resemblances between groups
      vessel 1041.1 may belong with fragment 1057.4, by line 1: 1057.3 ~ 1057.4

    Contradictions
      vessel 1102.1
        has more than one full rim, 115%: 1102.1 has 60%, 1102.2 has 55%
        was formed by
          line 3: 1102.1 + 1102.2

    Layers linked by joins
      layers 101, 104: vessel 1041.1

It exits with 0 if all is well, and with 1 if the report has a contradiction. It gives no report if
the input has a mistake (2), or if the readers disagree or the old one fails (3). 4 means that the
output couldn't be written.

## The notes
Each line is one note, and `#` starts a comment. A fragment is `BAG.PIECE`.

| Write | To say |
|-|-|
| `1041.1 + 1041.2` | They physically join. |
| `1041.1 ~ 1041.2` | They probably belong together. This never merges groups. |
| `1041.1 ! 1041.2` | They can't share a pot. |
| `1041.1 + .2` | `.2` is in the same bag as the fragment before it. |
| `1041.1 + '57.3` | `'57` replaces the last digits of the bag before it, so this is 1057.3. |
| `1041.1 + .2 ~ .3` | Each sign speaks of just its two neighbours. |
| `retract 1041.1 + .2` | No earlier line's `1041.1 + 1041.2` counts, either way round. Any sign can be retracted. |

## The finds list
It's a CSV file with the columns `fragment`, `layer`, `clay` and `rim`, as in example/finds.csv.
`rim` is the fragment's share of a full rim, in percent. Leave it blank for a body sherd, and leave
`layer` or `clay` blank if it isn't known. In a spreadsheet, keep `fragment` as text, or 1041.10
will be saved as 1041.1.

## What's proved
Once the files have been read into finds and statements:
- Every fragment is in exactly one group.
- Two fragments share a group exactly when joins that haven't been retracted connect them. So
  resemblance never merges groups.
- A group is flagged exactly when it has more than one full rim, mixes clays, or holds fragments
  that can't share a pot. It carries all the joins that formed it, and no others.
- What stands after a join is retracted is the same as if it had never been noted, and the groups
  are made from what stands.

## What's checked on every run
The new reader and the Python one have to expand every line in the same way. It's proved that
reading the notes can't succeed otherwise, but nothing is proved about the Python.

## What's only tested
Reading both files, including which input is refused; objections to a resemblance; retractions that
match nothing; linked layers; the exit codes; and printing the report, with its flags and notes.
The two readers are compared on generated and damaged notes, and the whole report is compared with
a plain model's. A script runs 100,000 fragments, which take about two seconds.
