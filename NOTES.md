# Notes

## Open questions about the spec
- **How small is small, and how few is too few?** The spec gives no number. Both are "fewer than 5".
- **Does the privacy officer sign every table, or only those near an earlier release?** The spec
  says both. Here they sign every table. For one that's near an earlier release, they also have to
  name each such release and give a reason.
- **Is a difference of no students too few?** Here it is. Two tables of the same students can fill
  in each other's hidden cells.
- **Is zero a small count?** Here it's shown, except in a row or a column whose total is small,
  where the zeros would tell which cell its few students are in.

## Rules that must always hold
1. A count of 1 to 4 students is never shown, whether it's a cell or a total.
2. No released row or column lets a lone hidden cell be recovered from its total.
3. Every visible count is exact.
4. A table whose population differs from an earlier release by too few students always goes to the
   privacy officer, who has to accept that release by name before the table goes out.
5. Nobody collects a table until the data's steward and a privacy officer have both signed it, and
   then only the person who asked for it does.
6. What's collected is the very table that was signed, and a release is never changed or forgotten.
