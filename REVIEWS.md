# Reviews

## 2027-01-07, after percentages (dfec176)
No bug found.

### What was tried, on the built server
- About 43,000 random small tables, in runs of six releases with students joining, leaving and moving
  between them, and 70% protected. A separate model checked every count, near release, giveaway and
  percentage, and played the readers of rules 2 and 10.
- 22 ways to write `percent`. Each role, another requester and a stranger on a release. Misspelled,
  null and repeated fields, odd labels, and student numbers at the ends of their range.
- Tables of 10,000 cells from 100 by 100 to 10,000 by 1, with and without protection. Datasets of
  nearly 16 MiB, 100 filters, and labels of 200 bytes.
- Repeated writes, two officers signing near tables at once, a release during a submission, and a
  kill while four callers were releasing tables. Nothing that had been confirmed was lost.

### For the owner to decide
1. **One subtraction can give a hidden cell away, with no warning to the officer.** Release README's
   table of major by year. Then submit rows `year`, filtered to juniors in Law or Math. It shows 51,
   has no `near_releases` and no `giveaways` even with `protect`, and is released on `{}`. The first
   table shows 63 juniors, so 63 - 51 is Art's hidden 12, and Art's total of 14 then gives its 2
   seniors. I took this as the accepted limit on sums, since 51 is Math's 35 and Law's hidden 16. But
   it's one count beside one count, which rule 4's words cover, and the request is an ordinary one.
   Should two shown counts be near when they differ by just the students of a hidden one?
2. **A count that's nearly a hidden one goes out unflagged too.** After the same release, upload the
   census without one Law junior, and count Law's juniors. It shows 15, with nothing listed, even with
   `protect`. That puts Art's seniors at about 1, where the truth is 2. README leaves this to the
   officer, whose review doesn't point to the earlier table.
3. **Protecting a long, narrow table comes close to its limit of 10 s.** README's Size gives 1.4 s.
   Take 5,000 rows of two columns, where row i has 1 + i % 4 and 10 + i % 31 students. With `protect`
   it took 7 s, and others of that shape up to 8.8 s. None was refused, but a slower machine might
   refuse them. When its column totals were released meanwhile, it took 14 s, and another caller's
   write waited 6 s. So Size's "a write gets about 1 s at most" doesn't hold for a submission.
4. **A hidden grand total can leave a table with no percentages.** Release Art 20, Law 30 and Math 98,
   and then a protected table in which Math has one more. It shows 20 and 30, and with `percent=column`
   every percentage is null. That's NOTES.md's open question, and the nulls do keep the total hidden.

Smaller things:
- Rows of 8, 8 and 4, and a draft that's refused for a group under 5, behave as NOTES.md's accepted
  limits say.
- About 1 protected table in 650 hid a public count where the table alone would have been safe
  without any. In a run that didn't let an empty cell serve as a cover, as the code doesn't, none did.
- A repeated submission whose review was 2 MB got 409 `already_done`, and not its first reply.
  Nothing was saved twice, and `GET /tables?request=` is the way to its id.
