# Notes

## Open questions
- **Is this the dig's shorthand?** SPEC.md gives no syntax and no sample, so the one in README.md is
  ours, and python/join_notes.py stands for the older reader.
- **Does a retraction withdraw one note, or the statement?** We took the statement. If a join was
  noted twice, one retraction withdraws both, since a join that's wrong is wrong whoever noted it.
- **Should a contradiction undo a join?** We say no. The vessel is listed as the notes formed it, and
  flagged, since only the registrar can tell which note is at fault.

## Rules that must always hold
1. Every fragment in the finds list is in exactly one group.
2. Two fragments are in one group only if physical joins connect them, and then they always are.
   Resemblance never merges groups.
3. A group with more than one full rim is always flagged, with the notes that formed it.
4. A retracted join has no effect on the result.
5. A group that mixes clays, or holds two fragments that can't share a pot, is always flagged.
6. No result comes from a note that the old reader and the new one read differently.
