# Student Statistics Release Review

Departments and reporters ask a university's research office for tables of student counts. A count
of just a few students can identify them, and so can the difference between two tables. This HTTP
service reviews each table before it goes out. It hides the **small** counts, which are those of 1
to 4 students, and the further counts that would give them away. It also warns the reviewers when a
table and an earlier release would together tell too much.

A table goes through five steps:

1. A **steward** uploads a dataset of made-up student records.
2. A **requester**, such as a department or a reporter, asks a question.
3. An **analyst** submits a table in answer, by naming what to count. The service counts it and
   hides its small counts. If the analyst asks, it also **protects** the table, by hiding what
   earlier releases would give away.
4. The dataset's steward signs the table, and then a **privacy officer** does, which releases it.
   The officer has to accept each **near release** by name, and give a reason. That's an earlier
   release that has nearly the same students, or that gives a count away together with this table.
5. The requester collects the table, with percentages if they like.

Everyone joins as a requester, and an admin gives out the other roles. Analysts, stewards and
privacy officers are together called the **office**. A **count** is a cell or a total, and a table's
**population** is all the students that it counts.

## Taking a table from upload to collection

Build the service and start it:

    stet build
    ADMIN_NAME=root ADMIN_PASSWORD='a long password' tmp/main

It listens on `HOST` and `PORT`, which are 127.0.0.1 and 8080 by default. It keeps its data in the
folder that `DATA` names, which is `data` by default. In another shell, these commands take a table
of majors by year through all five steps. They need curl and Python 3.

```sh
call() { curl -s -X "$1" "127.0.0.1:8080$2" -H "Authorization: Bearer $3" ${4:+--json "$4"}; }
field() { python3 -c "import json, sys; print(json.load(sys.stdin)['$1'])"; }
enter() { curl -s "127.0.0.1:8080/$1" -d "name=$2&password=a+long+password" | field token; }
admin=$(enter login root)
hire() {
  token=$(enter join "$1")
  call PUT "/members/$(call GET /me "$token" | field id)/role" "$admin" "{\"role\":\"$1\"}" >/dev/null
  echo "$token"
}
reporter=$(enter join reporter)
analyst=$(hire analyst) steward=$(hire steward) officer=$(hire privacy_officer)

census=$(python3 -c 'import json
groups = [("Art", "junior", 12), ("Art", "senior", 2), ("Law", "junior", 16),
          ("Law", "senior", 10), ("Math", "junior", 35), ("Math", "senior", 25)]
values = [[major, year] for major, year, count in groups for _ in range(count)]
# These numbers are made up. A real student has to have the same one in every dataset.
students = [{"number": n, "values": v} for n, v in enumerate(values)]
print(json.dumps({"name": "Census", "attributes": ["major", "year"], "students": students}))')

dataset=$(call POST /datasets "$steward" "$census" | field id)
request=$(call POST /requests "$reporter" '{"question":"Majors by year?"}' | field id)
table=$(call POST "/requests/$request/tables" "$analyst" \
  "{\"dataset\":\"$dataset\",\"rows\":\"major\",\"columns\":\"year\"}" | field id)
call POST "/tables/$table/steward-signature" "$steward" | field status
call POST "/tables/$table/officer-signature" "$officer" '{}' | field status
call GET "/requests/$request/table" "$reporter"
```

The last reply has this `sheet`, in which null is a hidden count:

```json
{"columns":["junior","senior"],
 "rows":[{"label":"Art","counts":[null,null],"total":14},
         {"label":"Law","counts":[null,null],"total":26},
         {"label":"Math","counts":[35,25],"total":60}],
 "column_totals":[63,37],"total":100}
```

Art's 2 seniors are a small count. Art's juniors and both of Law's counts are hidden too, since the
totals would otherwise tell the 2.

### Stewards: keep each student's number

**When you upload a dataset, give each student the `number` that they have in every other one,** and
never give it to anyone else. Use the university's own student number, which has to be an integer.
Don't use a position in a file, as the example does.

The numbers are all that tells the service who is in both of two tables, and it can't tell that they
have changed. If they do, the students are taken for others, and the new dataset's tables aren't
rightly compared with earlier releases. Near releases go unlisted, protection doesn't hide what
those releases give away, and nobody is warned. With 1,000 added to each number in the example's
census, a table of its juniors by major shows Art's 12 and Law's 16, even if it's protected.

## What's proved

The compiler proves the statements in this section. They stop only the readers that they describe,
and someone who has several releases may still work out a hidden count, as
[What it doesn't catch](#what-it-doesnt-catch) explains.

The proofs assume that the store and sign-in work as their library says. They're about calls that
return, unless one says otherwise. Those about a table's counts, its percentages and a request's
status start from an empty store, so they don't cover what an earlier version saved.

**Every table that's saved is safe by itself, and exact** for its own dataset and definition.
- It counts at least 5 records, and shows no small count. An upload that has a student's number
  twice is refused.
- Each counted student has exactly one row and one column, and each line's cells add up to its
  total. The labels are sorted, and no line is empty.
- Every visible count is exactly the number of records that pass the filters and have that row's and
  column's labels.
- No row or column has a lone hidden cell, totals included.
- From that table alone, no hidden cell can be worked out, or shown to be under 5. That holds even
  for a reader who knows that the cells with students in them aren't empty.
- A row or a column of 1 to 4 students is hidden whole, zeros included. An unprotected table with no
  small count has nothing hidden. Without protection, hiding cells always ends, and never panics.
- The students who are compared with earlier releases are just those who were counted, both for the
  whole table and for each count.

**No route lets a table skip its review.** These rules are also checked on every write.
- A table is released only if the officer's signature lists every other release that's near it, and
  gives a reason if there are any. [Near releases](#near-releases) says exactly which those are.
- The first signature is from the dataset's steward, and the second from a privacy officer. They're
  two accounts, and neither is the table's requester or its analyst. A rejection is from an analyst,
  an officer or the dataset's steward, in their own name.
- A dataset is uploaded by its own steward. A request is answered or declined by an analyst who
  didn't ask it.
- A submitted table's counts never change. A released table is never changed or removed.
- A request has one table in review at a time, and at most one release. Its status is `in_review`
  just when it has a pending table, and `released` just when it has a release. Once it's released or
  declined, it stays so.
- Only an admin changes a role or moves a dataset. A dataset's records never change. No dataset or
  request is removed, and only a dataset's steward and a request's status change.

**A GET shows only what was meant to be sent.**
- The collect route returns only the stored table of the caller's own request, with both signatures.
  Each count is in its place, as it is in the review that the signers see, and a sheet's JSON reads
  back the same. The requester is refused just when the request isn't `released`.
- A GET of datasets, requests or tables takes nothing from the student records, for any role. It can
  tell of them only through the tables that were saved, whose labels are values from the records.
  That's proved of the functions that make those replies, which src/privacy.stet lists.
- A table's review, its entry in a list and its collected copy don't tell which students it counts,
  or who is in which cell. The exceptions are for the office: a pending table's `near_releases` and
  `giveaways`, and the near releases that an officer's signature accepted.

**A protected table hides what's telling.** [Protecting a table](#protecting-a-table) defines public
and telling counts, and giveaways.
- It hides each count that was small or telling when it was submitted, and it hides nothing if there
  was none. A reader who knows its empty cells, and the counts that were public then, can't get one
  of those by adding and subtracting its rows and columns. The exception is a count that they could
  get even if the whole table were hidden. One fact that this proof relies on is checked on every
  call: the cells that are chosen to cover a count never include one twice.
- It isn't released while it shows a telling count, or hides a count that has become public since
  its submission. That's also checked on every write.
- Its protection reaches its collected copy only through which counts are hidden.
- The giveaways that are worked out for any table are just its shown counts that are telling and its
  hidden ones that are public, once each and row by row.

**Percentages are right, and tell no more than the counts do.**
- A collected table has percentages just when they're asked for. There's then one for each shown 0
  and each shown count whose total is shown, and for no other. Each is in its count's place, is
  right to its one decimal place for the table's records, and reads back the same from its JSON.
- Percentages tell nothing more of a hidden count. Any guess at the hidden counts that fits the
  sheet, and leaves no row or column empty, fits the percentages too.
- Asking for percentages by row or by column changes no refusal, and nothing else in the reply. The
  compiler checks that the collect route saves nothing.

## What's only tested

The tests check these statements, and no proof covers them.
- Valid work is accepted. A test compares generated runs of reviews with a plain model.
- An upload saves the records that were sent, a submission saves the definition that was sent, and
  an officer's signature is judged by the `accepted` that was sent.
- A review shows its near releases, with the right `cell` and difference, and its giveaways. Two
  tests play a reader who subtracts one table's counts from another's, and one compares every pair
  of counts, and what they leave with every hidden one.
- Not much more is hidden than has to be.
- A table is protected when the analyst asks, protecting it always ends with a sheet, and
  `protection_outdated` comes in its place among the refusals.
- A protected table hides no public count if it could do without. Its small and telling counts also
  hold against a reader who notices that two cells which add up to 2 are both 1, unless they
  wouldn't with everything hidden.
- Protecting a large table takes under 3 s, and keeps no other write waiting over 2 s. A script
  times 40 tables of 10,000 cells.
- The `percent` in a query is heeded, and any value but `row` or `column` is refused.
- Records and hidden counts stay out of the replies to writes, and a GET's handler adds none to its
  proved reply. A test has every role try every route, on two datasets that differ only in what's
  hidden, with a table at each stage. It leaves out an analyst's further drafts and a `differs_by`
  that is a hidden count, and doesn't look at timing or the log.
- A draft for a request which the analyst can't answer tells nothing of the records, and a repeated
  write doesn't show a table to someone who has lost it.
- The other routes show a requester nothing of a table or of other people's requests.
- The JSON has the names that this page gives, lists come in pages, and logging out ends one
  session.
- The limits on questions, values, attributes, filters, cells and open requests hold. The last is
  also checked on every write.
- Races between reviewers, crashes and disk faults leave each table released whole or not at all.
- Tables that an earlier version saved are compared count by count, like any others.

## Near releases

Two sets of students differ by those who are in just one of them. If 2 students leave and 3 join,
the difference is 5. A release is near a table in just these three cases:

- Their populations differ by fewer than 5 students, or are the same.
- A count of one **clashes** with a count of the other. The two have a student in common, and either
  both are shown, unequal and differ by fewer than 5 students, or one is hidden and the other shows
  the very same students.
- Each shows a count, and the two have a **leftover** that either table hides. That means that one
  has all the other's students, and the rest are exactly those of the hidden count. None of the
  three is 0.

A pending table's review lists its `near_releases`. After the example above, a table of juniors by
major would show Art's 12, which clashes with the hidden one and gives away Art's 2 seniors:

```json
[{"table":"…","differs_by":0,"cell":{"row":"Art","column":"All"}}]
```

If the populations are near, there's no `cell`, and `differs_by` is their difference. Otherwise
`cell` names one count of the table's that makes the release near, though there may be more, and
`differs_by` is by how many students it differs from the release's count. A total has a null label.

A table of the 51 juniors in Law or Math is near the example's too, since 63 - 51 leaves Art's
hidden 12. Its `differs_by` is that difference, so the office sees a hidden count there.

## Protecting a table

A count is **public** if it has students, and some release shows a count of exactly those. It's
**telling** if it isn't public and, when shown, clashes with a release's count. It's also telling if
it isn't public, and it and a release's shown count have a leftover which that release hides. So the
51 is telling once the example's table is out. If the 51 goes out first, the 63 isn't telling, since
only its own table hides the 12. That table is just near the release.

A pending table's review lists its `giveaways`, which are its shown counts that are now telling and
its hidden counts that are now public. For the table of juniors by major, they're:

```json
[{"row":"Art","column":"All"},{"row":"Art","column":null},
 {"row":"Law","column":"All"},{"row":"Law","column":null}]
```

To have them hidden, submit the table with `"protect":true`. This goes on from the first example:

```sh
juniors=$(call POST /requests "$reporter" '{"question":"Juniors by major?"}' | field id)
call POST "/requests/$juniors/tables" "$analyst" "{\"dataset\":\"$dataset\",\"rows\":\"major\",
  \"filters\":[{\"attribute\":\"year\",\"values\":[\"junior\"]}],\"protect\":true}"
```

Its sheet hides Art and Law, and shows Math's 35 and the total of 63. It has no `giveaways` and no
`near_releases`, and is signed and collected like any other.

A protected table hides its small and telling counts, and enough others that a reader who knows its
public counts and its empty cells can't work those out. Those others are its **covers**, and any
count may be one, even the grand total. It hides public counts only if the table alone would
otherwise give a hidden one away or show it to be small, and its `giveaways` then list them.

A table never changes, so a later release may give it a giveaway that it didn't have on submission.
While it has one, the officer's signature gets 409 `protection_outdated`. Reject the table, and
submit it again.

## Percentages

Any release can be collected with `?percent=row` or `?percent=column`, and needs no new signature.
This goes on from the first example:

```sh
call GET "/requests/$request/table?percent=row" "$reporter"
```

The reply then also has `percentages`, in the form of `sheet`:

```json
{"columns":["junior","senior"],
 "rows":[{"label":"Art","counts":[null,null],"total":100.0},
         {"label":"Law","counts":[null,null],"total":100.0},
         {"label":"Math","counts":[58.3,41.7],"total":100.0}],
 "column_totals":[63.0,37.0],"total":100.0}
```

- With `row`, a count is taken as a percentage of the total at the end of its row, and with
  `column`, of the one at the foot of its column. In a line of totals, that's the grand total. Any
  other value gets 400.
- Each is rounded by itself to one decimal place, with a half going up, so a line needn't add up to
  100.
- A hidden count's percentage is null. So is that of a shown count whose total is hidden, since the
  two would tell the total. A shown 0 always gets 0.

## Routes

A steward sees only their own datasets' tables.

| Route | Who | Body or query |
|-|-|-|
| `POST /join`, `POST /login` | anyone | `name`, `password`. The reply has the bearer `token` |
| `GET /healthz` | anyone | |
| `GET /me`, `POST /logout` | any member | |
| `GET /members` | admin | |
| `PUT /members/:id/role` | admin | `role`: `requester`, `analyst`, `steward` or `privacy_officer` |
| `POST /datasets` | steward | `name`, `attributes`, and `students`, each with `values` and a `number` that's theirs in every dataset |
| `GET /datasets` | office | |
| `PUT /datasets/:id/steward` | admin | `steward`, a member's id |
| `POST /requests` | requester | `question` |
| `GET /requests`, `GET /requests/:id` | its requester, office | `?status=` `open`, `in_review`, `released` or `declined` |
| `POST /requests/:id/decline` | analyst | |
| `POST /requests/:id/tables` | analyst | `dataset`, `rows`, and optionally `columns`, `protect` and `filters`, such as `[{"attribute":"year","values":["senior"]}]` |
| `GET /tables` | office | `?request=`, and `?status=` `awaiting_steward`, `awaiting_officer`, `released` or `rejected` |
| `GET /tables/:id` | office | The reply has `protect`. While it's pending, it lists its `near_releases` and `giveaways` |
| `POST /tables/:id/steward-signature` | its dataset's steward | |
| `POST /tables/:id/officer-signature` | privacy officer | `{}`, or `accepted` (the ids of all its near releases) and `reason` |
| `POST /tables/:id/rejection` | office | `reason` |
| `GET /requests/:id/table` | its requester | Optionally `?percent=` `row` or `column` |

A list takes `?limit=` and `?from=`, and returns `items` and `next`, which is the following page's
`from`. An error has an `error` code and a `message`. To retry a write safely, send an
`idempotency-key` header. NOTES.md has the finer rules, such as the limits on text and the order of
refusals.

## What it doesn't catch

The owner has accepted these limits:
- Counts are compared two at a time, and only a table's own lines are added up. One count may be
  nearly the sum of several others, or nearly a hidden one. Two may also differ by nearly a hidden
  one, by several together, or by one that only a third table hides. The example shows 14 students
  in Art and 26 in Law, and a table by another attribute that totals 38 of those 40 may not be near
  it. The review doesn't warn of such tables and protection doesn't hide their counts, so only the
  signers can stop them.
- A missing row or column, or two equal counts, may show that a hidden cell is empty. If a table of
  the juniors in Art or Music has no row for Art, or the same total as Music's juniors alone, then
  Art has none. That alone makes no release near, and no count telling.
- The service can't tell that students were
  [given new numbers](#stewards-keep-each-students-number).
- A reader who knows how cells are chosen may work out a hidden count exactly. Rows of 8, 8 and 4
  students come out as hidden, 8 and hidden, with a total of 20, and no other counts do.
- A small group's label is shown, though its counts aren't. So a dataset shouldn't have an attribute
  that names a student, or a draft could list the students who pass its filters.
- An analyst may learn about small groups, since they can draft any table. A refused draft leaves no
  record, and tells them that a value is absent or that a group is under 5.
- Covers are chosen for one count at a time, so a protected table may hide more counts than the
  fewest that would do, public ones included.
- Anyone may join, at 600 accounts an hour from one address, and the limit on open requests is for
  each account. Those accounts can store 240 MB of questions, which are never deleted, and a full
  store refuses signatures too.

Even from a protected table, a reader may learn these things:
- A small or telling count may follow from the public counts and the empty cells, whatever is
  hidden. If a total and all its rows but one are public, so is the last. The review doesn't say
  which counts those are.
- A hidden count that's public is known already, and one that was hidden only as a cover may be
  worked out.
- Other releases may show that a hidden count is small, or lies in a narrow range. An earlier
  release's 20 students in Art also says that this term's are about 20.

The service also has to trust people:
- An officer may accept a near release, and the two tables may then give a count away, even if one
  of them was protected.
- No route shows the office a record, and no sheet shows them a hidden count. But a `differs_by` may
  be one, and others may follow from drafts and giveaways.
- A reader who knows some of the students may work out a hidden count.
- An admin could give roles to several accounts of their own.

## Size

A dataset may be 16 MiB of JSON, which is about 400,000 students with two attributes. A table may
have 10,000 cells. On a 4-core machine, an office can expect these times:

| Work | Time |
|-|-|
| Uploading the largest dataset, or counting the largest table | Under 1 s |
| Counting that many students through 100 filters | About 3 s |
| Submitting a protected table of 10,000 cells | Usually under 0.5 s, and up to about 1.5 s |
| Submitting or signing a table of 30,000 students and 400 cells, after 1,000 such releases | About 0.2 s, or 0.5 s if it's protected |
| Collecting the largest table with its percentages | About 0.01 s |

Other writes wait while a table is signed. They wait for one to be protected only if a release
changes what's public or telling during its submission.

The service stops coping in two ways:
- **Signing slows with each release,** since a table is compared with them all. A signature gets 1.5
  s, and past that it gets 422 `over_cpu`, so the table can't be released. That begins at about 70
  releases that each have 10,000 cells and 175,000 students, and protected tables are refused first.
  The owner has accepted this limit.
- **Memory only grows,** since all the data is kept there. Each table holds about 40 bytes for each
  of its students, and a rejected table keeps its memory too. With 1 GB, there's room for about 30
  tables of 345,000 students. Further submissions get 500 and aren't saved, but signing and
  collecting still work. Uploading the largest dataset needs up to 600 MB while it's read.

This takes about 10 minutes, and checks that each step is under a second after 1,000 releases:

    PROGRAM=$PWD/tmp/main DATA=$(mktemp -d) URL=http://127.0.0.1:8080 stet run slow/many_releases.stet

## Looking after the data

If the store's journal is cut short, its last releases are lost, and the server starts with just a
line in its log. Later tables aren't compared with those releases, though their requesters may still
have them.

Take a backup before an upgrade, since an earlier version may refuse data that this one has written.
The first start on data from before counts were compared takes up to 0.1 s more for each table, or
as long as its filters took.
