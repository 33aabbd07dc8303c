# Reviews

## 2027-01-07, after percentages (dfec176)
No bug found.

### What was tried, on the built server
- About 43,000 random small tables, in runs of six releases with students joining, leaving and moving
  between them, and 70% protected. A separate model checked every count, near release, giveaway and
  percentage, and played the readers of rules 2 and 10.
- 22 ways to write `percent`. Each role, another requester and a stranger on a release. Misspelled,
  null and repeated fields, odd labels, and student numbers at the ends of their range.
- Tables of 10,000 cells from 100 by 100 to 10,000 by 1, with and without protection. Datasets of
  nearly 16 MiB, 100 filters, and labels of 200 bytes.
- Repeated writes, two officers signing near tables at once, a release during a submission, and a
  kill while four callers were releasing tables. Nothing that had been confirmed was lost.

### For the owner to decide
1. **One subtraction can give a hidden cell away, with no warning to the officer.** Release README's
   table of major by year. Then submit rows `year`, filtered to juniors in Law or Math. It shows 51,
   has no `near_releases` and no `giveaways` even with `protect`, and is released on `{}`. The first
   table shows 63 juniors, so 63 - 51 is Art's hidden 12, and Art's total of 14 then gives its 2
   seniors. I took this as the accepted limit on sums, since 51 is Math's 35 and Law's hidden 16. But
   it's one count beside one count, which rule 4's words cover, and the request is an ordinary one.
   Should two shown counts be near when they differ by just the students of a hidden one?
2. **A count that's nearly a hidden one goes out unflagged too.** After the same release, upload the
   census without one Law junior, and count Law's juniors. It shows 15, with nothing listed, even with
   `protect`. That puts Art's seniors at about 1, where the truth is 2. README leaves this to the
   officer, whose review doesn't point to the earlier table.
3. **Protecting a long, narrow table comes close to its limit of 10 s.** README's Size gives 1.4 s.
   Take 5,000 rows of two columns, where row i has 1 + i % 4 and 10 + i % 31 students. With `protect`
   it took 7 s, and others of that shape up to 8.8 s. None was refused, but a slower machine might
   refuse them. When its column totals were released meanwhile, it took 14 s, and another caller's
   write waited 6 s. So Size's "a write gets about 1 s at most" doesn't hold for a submission.
4. **A hidden grand total can leave a table with no percentages.** Release Art 20, Law 30 and Math 98,
   and then a protected table in which Math has one more. It shows 20 and 30, and with `percent=column`
   every percentage is null. That's NOTES.md's open question, and the nulls do keep the total hidden.

Smaller things:
- Rows of 8, 8 and 4, and a draft that's refused for a group under 5, behave as NOTES.md's accepted
  limits say.
- About 1 protected table in 650 hid a public count where the table alone would have been safe
  without any. In a run that didn't let an empty cell serve as a cover, as the code doesn't, none did.
- A repeated submission whose review was 2 MB got 409 `already_done`, and not its first reply.
  Nothing was saved twice, and `GET /tables?request=` is the way to its id.

## 2027-01-07, where that review didn't look (2fda54c)
No bug found. The four points above stay open.

### What was tried, on the built server
- Upgrades from data that two earlier builds wrote (8f28d51 and 41e8332), with kills during the first
  start. Old releases came back unchanged, and old pending tables were compared count by count.
- 2,620 tables of up to 30 by 30 and about 5,000 students, mostly protected, in runs of eight
  releases. A separate model agreed on every count, near release and giveaway, and nothing panicked.
- Datasets of nearly 16 MiB with 1 to 100 attributes, and one whose student numbers all have 19 digits.
- About 200 tables of up to 10,000 cells, protected against their own totals, a repeat of themselves,
  last term's table or nothing. Also eight slow submissions at once.
- Paging through 6,000 tables as a steward who may see three. Uploads under a used key, repeats after
  a change of role and a restart, logging out, look-alike names, and bad records, whose values reached
  neither the reply nor the log.
- Running out of memory, a second server on the same data, and a journal that's damaged or cut short.

### For the owner to decide
5. **A missing row can give away a hidden zero and its cover, with no warning to the officer.** Take
   README's census, but with no juniors and 3 seniors in Art, and release major by year. Art and Law
   are hidden whole, and it shows Math's 35 juniors of 51. Then submit rows `major`, filtered to
   juniors in Art or Math. It has just a row for Math, no `near_releases` and no `giveaways`, and is
   released on `{}`, even with both tables protected. Its requester sees the filter, so learns that
   all of Art's few students are seniors, which is what NOTES.md hides that zero for. Law's hidden 16
   is then 51 - 35. Art's 3 stays hidden. I didn't count it as a bug, since README leaves out a
   hidden 0 and rule 10 assumes a reader who knows the empty cells. But "What it doesn't catch" doesn't
   name it. Should a table that shows a release's hidden cell to be empty be near that release?
6. **Renumbering the students turns every comparison off, silently.** Release README's table by year,
   and upload the same census with 1,000 added to each number. Its juniors by major then show Art's 12
   and Law's 16, with nothing listed, even with `protect`. NOTES.md says that a number has to mean the
   same student in every dataset. README, which a steward would read, doesn't, and its example makes
   the numbers up as it uploads. Is a warning there enough?

Smaller things:
- Point 3 has slower cases. Release the totals of a table of 2 by 5,000 with 2 students in each cell,
  and then protect the table itself. That took 8 to 9 s, on a machine where point 3's table took 3 s.
  With a release going out meanwhile it took 16 s, and held another write for 8 s. None was refused.
- A demoted analyst's repeated submission and a demoted steward's repeated upload get 403
  `wrong_role`, where NOTES.md says 409 `already_done`. Neither is shown its first reply.
- `?protect=true` in a submission's address is ignored, and the review then says `"protect":false`.
- Rejected tables keep their memory. With `STET_MEMORY=1G`, the 35th draft of a table of 345,000
  students got 500 `unsure`. It wasn't saved, and signing, collecting and restarting still worked.
- A journal that's cut short loses its last releases, and the server starts with just a line in its
  log, as the store does. Later tables can't be compared with those releases.
