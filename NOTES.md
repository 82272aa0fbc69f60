# Notes

## Rules that must always hold
1. If there's a report, each line below the header whose cells aren't all blank is exactly one
   fragment, and each fragment is in exactly one group.
2. Two fragments are in one group exactly when standing joins connect them. Resemblance never merges
   groups.
3. A group that has more than one full rim, mixes clays, or holds two fragments that can't share a
   pot is always flagged, with the notes that formed it, even if `--min-fragments` leaves it out.
4. A retracted statement has no effect on the groups, the pots or the counts.
5. No result comes from a note that the old reader and the new one read differently.
6. Groups count as one pot exactly when they're in one chain that isn't doubtful.
7. Each count has every fragment, its rim and every pot exactly once, so both add up to the total.
8. The groups that remain under `--min-fragments` have the names, fragments and figures of the full
   report. With those under Left out, their fragments and rim add up to the whole finds list.
9. A fragment gives the same answers whether its layer or clay is blank or `unknown`.
10. One layer or clay never prints like a list of several.

## Other rules
These are the rules that neither SPEC.md nor README.md gives.

### Both files
- They're UTF-8, and their lines end with LF or CR LF. Any other line break (CR alone, VT, FF,
  U+0085, U+2028 or U+2029) is refused, even in a comment or in a row that's otherwise blank.
- Bags and pieces are numbers of up to 18 digits, so 041.01 is 41.1, and 41.10 is another piece.

### The notes
- An abbreviation has to be shorter than the bag number before it, and doesn't reach back to an
  earlier line.
- A statement that was retracted can be made again on a later line. Retracting it twice isn't a
  contradiction.
- A standing statement about an unlisted fragment, or about a fragment and itself, is refused. A
  retracted one isn't, so such a slip can be retracted. An unreadable line has to be edited.

### The finds list
- A fragment that's there twice is refused, and so is one of the four columns that's there twice.
  Rows whose cells are all blank are ignored.
- A cell is read without the spaces and invisible characters around it, and however its accents are
  encoded. Case doesn't matter in a column's name.
- Beyond what README.md rules out of a cell, these are refused: a quote that's never closed, as a
  line break; a layer or clay with a quotation mark or a comma and no letter or digit, as a ditto
  mark; and a rim with more than two decimals, which is never rounded. So is `unknown` as a rim, or
  in a row that has nothing else.

### Groups and contradictions
- Exactly one full rim isn't too much, and an unknown clay conflicts with none.
- A resemblance between two groups is a contradiction if both have some rim and together they have
  more than one, if both have known clays and share none, or if a note says that they can't share a
  pot (the first such note is cited). A resemblance inside one vessel isn't listed.
- A contradiction undoes no join, since only the registrar can tell which note is at fault.
- Layers are linked even through an unstratified fragment. A flagged vessel links its layers too,
  and is marked there.
- Groups, chains and the groups in each chain are listed in the order of their lowest fragments.

### `--min-fragments`
- It's refused if it's given twice. Its N may have a plus sign or leading zeros.
- A contradicted resemblance between two small groups isn't listed even if one of them is flagged.

### Pots and counts
- A doubtful chain gives its reasons in this order: rim, clays, and each standing `!` within it,
  even inside one vessel. Then it cites each standing resemblance between two of its groups.
  Statements are in the order noted.
- A pot's clay is `mixed clays` if it has several known ones, and `no known clay` if it has none. A
  fragment or a pot counts under `no known layer` only if it has no known layer.
- If layers tie for most of a pot's fragments, the pot counts in the one that's listed first.
- A count has a row only where there's a fragment, apart from `total`. Rows go by layer and then by
  clay, as a vessel lists them: layers that are plain numbers first, by value, and other names by
  code point. `no known layer` is last, and so are `mixed clays` and then `no known clay`.

### The old reader
- If Python dies after it has started, but while it isn't reading, the run goes on, with a new one
  if the notes are still to be read. The report is then checked as usual.
