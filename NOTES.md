# Notes

## Open questions
- SPEC.md doesn't say what the export prints, or how its version is known. We assume CSV with a
  header, after an optional first line `#version TEXT`. The version comes from the same run as the
  rows, because a separate check could be out of date by the time the export began.
- Should a failed export be tried again? For now it isn't, and the reports on that pass fail.

## Rules that must always hold
1. A report that succeeds got every row of the export exactly once.
2. An order-sensitive report gets the rows in order, from the first.
3. No result mixes two versions of the export. A report that straddles a change starts over.
4. A report gets only the columns that it asked for.
5. A report that fails publishes nothing, and leaves its earlier result alone.
6. The export runs once for everyone who is waiting, and stops when nobody needs it.
7. A report that is slow, broken or killed doesn't hold up or spoil another.
