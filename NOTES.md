# Notes

## Open questions about the spec
None.

## Rules that must always hold
1. No table shows a count of 1 to 4 students, whether it's a cell or a total.
2. No released row or column lets a lone hidden cell be recovered from its total. Nor can a hidden
   cell be worked out from the whole table, or shown to be small.
3. Every visible count is exact, for the table's own dataset and definition. Each counted student is
   in one row and one column.
4. A table whose population differs from an earlier release by too few students always goes to the
   privacy officer, who has to accept that release by name before the table goes out. So does one
   with a count that, beside a count of that release, gives away a small group or a hidden cell.
   That includes two shown counts that differ by exactly a count that either table hides.
5. Nobody collects a table until the data's steward and a privacy officer have both signed it, and
   then only the person who asked for it does.
6. What's collected is the very table that was signed, and a release is never changed or forgotten.
7. A request has one table in review at a time and at most one release, and it's `released` just when
   there's a table to collect.
8. No reply has a student's record or a hidden count, for any role, before or after a release. A
   table's labels are values from the records. The office also sees by how many students a near
   release differs, even where that's a hidden count, at which of the table's counts, and which
   counts are its `giveaways`.
9. A protected table is never released while it shows a telling count.
10. A reader who knows a protected table's public counts, and which of its cells are empty, can't work
    out its small or telling counts by adding and subtracting rows and columns, unless they could even
    with everything hidden. That's as of its submission.
11. Every percentage that's given is right, to its one decimal place.
12. Asking for percentages changes nothing else in the reply, and nothing that's stored.

Rules 1 to 8 hold for protected tables and for `giveaways` too, and rules 1 to 10 for a table that's
collected with percentages.

## Other rules
- A count is small, and a difference is too few, if it's under 5. A difference of no students is too
  few, since two tables of the same students can fill in each other's hidden cells.
- Zero is shown, except in a row or a column whose total is small, where the zeros would tell which
  cell its few students are in.
- The steward uploads the records, and the analyst only names what to count.
- The privacy officer signs every table. For one that's near an earlier release, they also have to
  name each such release and give a reason.
- Two populations differ by the students who are in just one of them, so 2 who leave and 3 who join
  make 5. A student's number is an integer, and has to mean the same student in every dataset.
- Two tables' counts, whether cells or totals, give something away if both are shown, they're unequal,
  and their students differ by fewer than 5. So do a shown and a hidden count of the very same
  students. So do two shown counts if one has all the other's students, and those left over are
  exactly those of a count that either table hides. None of those three is empty, and it makes no
  difference if the release shows both counts already.
- A near release names one such count of the table's, though there may be more, and by how many
  students the two differ. Near populations come first.
- A count is public if it has students, and some release shows a count of exactly those. It's telling
  if it isn't public and, when shown, gives something away beside a count of some release. A count
  that's left over makes it telling only if that release hides it, and not if only the table does.
- A pending table's `giveaways` are its shown counts that are telling and its hidden counts that are
  public, as of now. A released or rejected table has none in its review, and requesters never see
  them, or whether a table was protected.
- A protected table hides its small counts and lines, its telling counts, and what rules 2 and 10
  then need. It hides public counts only if rule 2 can't be kept without any. Otherwise it prefers to keep totals,
  then to hide few cells, then few students. It chooses for one count at a time, so the whole may
  hide more counts, public ones included, than the least that would do. With no small or telling count, it hides nothing.
- While a protected table's `giveaways` has a count that it didn't have on submission, the officer's
  signature gets 409 `protection_outdated`. That comes after the refusals for role and status, and
  before those for near releases.
- A table counts as released once the officer signs, whether or not it has been collected. Pending
  and rejected tables aren't compared. Near releases are worked out again as the officer signs.
- A shown count whose total is hidden has a null percentage, since the two would tell the total. A
  shown 0 gets 0, which is right for any total.
- A `percent` other than `row` or `column`, even an empty one, gets 400. That comes before the
  refusals for whose request it is and whether it's released.
- A table of fewer than 5 students is refused.
- A draft is refused for what the records hold only if its request is open, and the analyst may
  answer it. Otherwise it gets the request's refusal.
- A table has a row or a column only for the values that its students have, sorted by their bytes.
  Values are compared exactly, so "Law" and "law" are two. With no `columns`, its one column is "All".
- A student has to pass every filter. A filter's value that nobody in the dataset has is refused.
- A dataset is refused if a student's number or an attribute comes twice, or a value is missing or
  blank. To correct a dataset, upload another.
- Anyone in the office who can see a pending table may reject it, which opens the request again.
  Declining is final, and only for an open request.
- A requester sees their request's status, but no reason for a rejection and no near release, since
  those may describe a small group.
- A member has one role, and only requesters ask. Someone who later joins the office can't answer or
  sign their own request. A signature stands if its signer later loses their role or their dataset.
- Once a member's role is set or their dataset is handed over, a repeat of one of their earlier writes
  gets 409 `already_done`, and not its first reply. But a repeated submission or upload gets 403
  `wrong_role` if they're no longer an analyst or a steward, as a new one would.
- Accounts, datasets, requests and tables are never deleted.
- A requester can't ask again while they have 100 open requests. A question or a reason is at most
  4,000 bytes, and a name or a value in a dataset 200. A dataset has at most 100 attributes, and a
  table 100 filters.

The owner has accepted these limits:
- One count is compared with one count of an earlier release, and sums of several aren't tried. So
  once README's example has shown 14 students in Art and 26 in Law, a table by another attribute that
  totals 38 of those 40 may not be near it, or telling. Nor is a count that's only nearly a hidden
  one. Only the signers can stop those.
- A missing row or column, or two equal counts, may show that a hidden cell is empty.
- Students who are given new numbers are taken for others, so their tables aren't compared, and nobody
  is warned.
- A hidden cell needn't be safe from a reader who knows how cells are chosen. Rows of 8, 8 and 4
  students come out as hidden, 8 and hidden, with a total of 20, and no other counts do.
- A protected table may hide more public counts than the fewest that would do.
- Very many of the largest releases may stop an officer's signature, with 422 `over_cpu`.
- A small group's label is shown. So with an attribute that names each student, a draft lists the
  students who pass its filters.
- Anyone may join, at 600 accounts an hour from one address. Those can store 240 MB of questions,
  which are never deleted, and a full store refuses signatures too.
- An analyst may learn about small groups, by drafting tables and from how a draft is refused. A
  refused draft leaves no record.
