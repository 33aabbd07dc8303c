# Notes

## Open questions about the spec
None.

## Rules that must always hold
README.md defines the terms that these use.

1. No table shows a count of 1 to 4 students, whether it's a cell or a total.
2. No released row or column lets a lone hidden cell be recovered from its total. Nor can a hidden
   cell be worked out from the whole table and its percentages, or shown to be small.
3. Every visible count is exact, for the table's own dataset and definition. Each counted student is
   in one row and one column.
4. A table that's near an earlier release always goes to the privacy officer, who has to accept that
   release by name before the table goes out.
5. Nobody collects a table until the data's steward and a privacy officer have both signed it, and
   then only the person who asked for it does.
6. What's collected is the very table that was signed, and a release is never changed or forgotten.
7. A request has one table in review at a time and at most one release, and it's `released` just when
   there's a table to collect.
8. No reply has a student's record or a hidden count, for any role, before or after a release. A
   table's labels are values from the records. The office also sees by how many students a near
   release differs, even where that's a hidden count, at which of the table's counts, and which
   counts are its `giveaways`.
9. A protected table is never released while it shows a telling count.
10. A reader who knows a protected table's public counts, and which of its cells are empty, can't work
    out its small or telling counts by adding and subtracting rows and columns, unless they could even
    with everything hidden. That's as of its submission, and holds with its percentages too.
11. Every percentage that's given is right, to its one decimal place. Asking for them changes nothing
    else in the reply, and nothing that's stored.

## Other rules

### Datasets and tables
- A dataset is refused if an attribute comes twice, or a value is missing or blank. To correct a
  dataset, upload another.
- A student has to pass every filter. A filter's value that nobody in the dataset has is refused.
- Values are compared exactly, so "Law" and "law" are two, and labels are sorted by their bytes. With
  no `columns`, a table's one column is "All".
- A zero is hidden only in a row or a column whose total is small, where it would tell which cell the
  few students are in.
- In choosing what else to hide, a table prefers to keep totals, then to hide few cells, and then to
  hide few students.

### Reviews
- A table counts as released once the officer signs, whether or not it has been collected. Pending
  and rejected tables aren't compared.
- Near releases are worked out again as the officer signs, and the signature records just those, once
  each. Two counts with a hidden leftover make a release near even if it shows both already.
- Anyone in the office who can see a pending table may reject it, which opens the request again. Only
  an open request can be declined.
- A released or rejected table's review has no `giveaways`.
- A requester sees their request's status, but no reason for a rejection, since that may describe a
  small group.

### Members
- A member has one role. A signature stands if its signer later loses their role or their dataset.
- Once a member's role is set or their dataset is handed over, a repeat of one of their earlier writes
  gets 409 `already_done`, and not its first reply. But a repeated submission or upload gets 403
  `wrong_role` if they're no longer an analyst or a steward, as a new one would.
- Accounts and tables are never deleted.

### Limits and refusals
- A requester can't ask again while they have 100 open requests. A question or a reason is at most
  4,000 bytes, and a name or a value in a dataset 200. A dataset has at most 100 attributes, a table
  100 filters, and a page of a list 200 items.
- A draft is refused for what the records hold only if its request is open, and the analyst may
  answer it. Otherwise it gets the request's refusal.
- `protection_outdated` comes after the refusals for role and status, and before those for near
  releases.
- The 400 for a bad `percent`, which includes an empty one, comes before the refusals for whose
  request it is and whether it's released.
