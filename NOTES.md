# Notes

## Open questions
- Is exit code 2 acceptable if Python dies before it has started, in the first few hundredths of a
  second? The ticket asks for 3 when the old reader dies. But Stet starts Python before the program
  runs, and ends the run itself if it can't. There's no report either way.

## Rules that must always hold
1. Every fragment in the finds list is in exactly one group.
2. Two fragments are in one group only if physical joins connect them, and then they always are.
   Resemblance never merges groups.
3. A group with more than one full rim is always flagged, with the notes that formed it, even if
   `--min-fragments` leaves it out.
4. A retracted join has no effect on the result, and a retracted resemblance has none on the pots or
   the counts.
5. A group that mixes clays, or holds two fragments that can't share a pot, is always flagged.
6. No result comes from a note that the old reader and the new one read differently.
7. Groups count as one pot exactly when they're in one chain that isn't doubtful. They stay separate
   groups.
8. Each count has every fragment, its rim and every pot exactly once, so both add up to the total.
9. A group that remains under `--min-fragments` has the same name, fragments and figures as in the
   full report. Without the option, nothing is left out and there's no Left out section.
10. The fragments and rim of the remaining groups, with those under Left out, add up to the whole
    finds list.
11. If there's a report, each line below the header whose cells aren't all blank is exactly one
    fragment.
12. A fragment gives the same answers whether its layer or clay is blank or `unknown`.
13. One layer or clay never prints like a list of several.

## Other rules
- Exactly one full rim isn't flagged. A share has at most two decimals, and is never rounded.
- Bags and pieces are numbers of up to 18 digits, so 041.01 is 41.1, and 41.10 is another piece.
- An abbreviation has to be shorter than the bag number before it, and never carries: after 1099,
  `'01` is 1001. It doesn't reach back to an earlier line.
- A statement that was retracted can be made again on a later line.
- Retracting what no earlier line says is a contradiction. Retracting something twice isn't.
- A standing statement about an unlisted fragment, or about a fragment and itself, is refused. A
  retracted one isn't, so such a slip can be retracted. An unreadable line has to be edited.
- Both files are UTF-8, and their lines end with LF or CR LF. Notes with any other line break, such
  as CR alone or U+2028, are refused, even if it's in a comment.
- A fragment that's in the finds list twice is refused, and so is one of its four columns that's
  there twice. Other columns are ignored, and so are rows whose cells are all blank.
- A layer or a clay that has a quotation mark or a comma, and no letter or digit, is refused as a
  ditto mark.
- A cell that begins with a comma is refused in the header too, and after any space or invisible
  character.
- The line breaks that a cell can't have are LF, CR, VT, FF, U+0085, U+2028 and U+2029. One is
  refused even in a row that's otherwise blank. A quote that's never closed gets the same message.
- `unknown` is a blank only as a fragment's layer or clay. As a rim it's refused, and so is a row
  that has nothing else.
- Clays and layers are compared as they're spelled, including case, apart from spaces and invisible
  characters around them, and how an accent is encoded. An unknown clay conflicts with none.
- A resemblance between two groups is a contradiction if both have some rim and together they have
  more than one, if both have known clays and share none, or if a note says that they can't share a
  pot (the first such note is cited). Under Contradictions each is judged alone, even in `pots`.
- A contradiction undoes no join, since only the registrar can tell which note is at fault.
- A resemblance inside one vessel isn't listed.
- Layers are linked if one vessel has fragments from each, even through an unstratified fragment.
  A flagged vessel links its layers too, and is marked there.
- A vessel is named after its lowest fragment. Vessels are listed in that order.
- `--min-fragments` is refused if it's given twice. Its N may have a plus sign or leading zeros.
- With `--min-fragments`, a contradicted resemblance between two small groups isn't listed, even if
  one of them is flagged, and doesn't count toward the exit code.
- A chain is named after its lowest fragment too. Chains, and the groups in each, go by name.
- A doubtful chain gives its reasons in this order: rim, clays, and each standing `!` within it,
  even inside one vessel. Then it cites each standing resemblance between two of its groups.
  Statements are in the order noted.
- A fragment and its rim count in the fragment's own layer, or under `no known layer`. They count
  under their pot's clay, which is `mixed clays` if it has several known ones, and `no known clay`
  if it has none.
- A pot counts in the known layer that has most of its fragments, and a tie goes to the layer that a
  vessel lists first. It counts under `no known layer` only if it has no known layer.
- A count has a row only where there's a fragment, apart from `total`. Rows go by layer and then by
  clay, as a vessel lists them: layers that are plain numbers first, by value, and other names by
  code point. `no known layer` is last, and so are `mixed clays` and then `no known clay`.
- If Python dies while it isn't reading, the run goes on, with a new one if the notes are still to
  be read. The report is then checked as usual.
