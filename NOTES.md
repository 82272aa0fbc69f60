# Notes

## Open questions
- **Is this the dig's shorthand?** SPEC.md gives no syntax and no sample, so the one in README.md is
  ours, and python/join_notes.py stands for the older reader.
- **Does a retraction withdraw one note, or the statement?** We took the statement. If a join was
  noted twice, one retraction withdraws both, since a join that's wrong is wrong whoever noted it.
- **Should a contradiction undo a join?** We say no. The vessel is listed as the notes formed it, and
  flagged, since only the registrar can tell which note is at fault.
- **Should a chain of resemblances be judged as a whole?** We judge each alone. So `1.1 ~ .2 ~ .3`
  isn't a contradiction, even with 40% of a rim each, or with `1.1 ! .3`.
- **Should an abbreviation carry?** We say no, so `1099.1 + '01.1` joins 1001.1, with no warning if
  that's listed. A registrar who writes it as one writes years would mean 1101.1.
- **Should names be compared more loosely?** We say no. `Grey` and `grey` are two clays, `0101` and
  `101` are two layers, and `?`, `-` and `do.` are names like any other. Each can flag a sound vessel
  or link layers, and two `do.` can hide mixed clays. The dig's own lists of names would settle it.
- **Do descriptions in the finds list need several lines?** We allow them, and so have to guess
  whether a quote is a stray. One can still hide a row that has a mistake of its own, such as a
  mistyped fragment. Refusing every line break in a cell would close that gap.

## Rules that must always hold
1. Every fragment in the finds list is in exactly one group.
2. Two fragments are in one group only if physical joins connect them, and then they always are.
   Resemblance never merges groups.
3. A group with more than one full rim is always flagged, with the notes that formed it.
4. A retracted join has no effect on the result.
5. A group that mixes clays, or holds two fragments that can't share a pot, is always flagged.
6. No result comes from a note that the old reader and the new one read differently.

## Other rules
- Exactly one full rim isn't flagged. A share has at most two decimals, and is never rounded.
- Bags and pieces are numbers of up to 18 digits, so 041.01 is 41.1, and 41.10 is another piece.
- An abbreviation has to be shorter than the bag number before it, and never carries: after 1099,
  `'01` is 1001. It doesn't reach back to an earlier line.
- A statement that was retracted can be made again on a later line.
- Retracting what no earlier line says is a contradiction. Retracting something twice isn't.
- A standing statement about an unlisted fragment, or about a fragment and itself, is refused. A
  retracted one isn't, so such a slip can be retracted. An unreadable line has to be edited.
- Both files are UTF-8, and their lines end with LF or CR LF. Notes with any other line break, such
  as CR alone or U+2028, are refused, even if it's in a comment.
- A fragment that's in the finds list twice is refused, and so is one of its four columns that's
  there twice. Other columns are ignored, and so are rows whose cells are all blank.
- A layer or a clay that has a quotation mark or a comma, and no letter or digit, is refused as a
  ditto mark. So is a bare `"` in any column, since to CSV two of them quote the rows between.
  A bare `""` is CSV's blank cell, and is read as one.
- A cell may have several lines, but a row is refused if two of its lines look like rows, since a
  stray quote would hide them. Such a line has a fragment's number between commas, and enough cells.
- Clays and layers are compared as they're spelled, including case, apart from spaces and invisible
  characters around them, and how an accent is encoded. An unknown clay conflicts with none.
- A resemblance between two groups is a contradiction if both have some rim and together they have
  more than one, if both have known clays and share none, or if a note says that they can't share a
  pot (the first such note is cited). Each is judged alone, since resemblance isn't transitive.
- A resemblance inside one vessel isn't listed.
- Layers are linked if one vessel has fragments from each, even through an unstratified fragment.
  A flagged vessel links its layers too, and is marked there.
- A vessel is named after its lowest fragment. Vessels are listed in that order.
