# Student Statistics Release Review

An HTTP service that reviews tables of student counts before a university releases them. It hides
counts of 1 to 4, and the further cells that would give them away. It also compares each table's
students, and those of each of its counts, with every earlier release's.

1. A **steward** uploads a dataset of made-up student records. Each student has to keep one number
   in every dataset: see "Numbering the students".
2. A **requester**, such as a department or a reporter, asks a question.
3. An **analyst** submits a table in answer. The service counts it and hides its cells. If the
   analyst asks, it also **protects** the table, by hiding what earlier releases would give away.
4. The dataset's steward signs it, and then a **privacy officer** does. The officer has to accept each
   **near release**, with a reason. That's one whose students differ from the table's by fewer than
   5, or that has a count which, beside one of the table's, gives away a small group or a hidden cell.
   Not every such pair is found: see "What it doesn't catch".
5. The requester collects it, with percentages if they like.

Everyone joins as a requester, and an admin gives out the other roles. NOTES.md has the choices
that were made where the spec is silent.

## Running it

    stet build
    ADMIN_NAME=root ADMIN_PASSWORD='a long password' tmp/main

It listens on `HOST` and `PORT` (127.0.0.1 and 8080), and keeps its data in the folder `DATA`
(data). In another shell, this takes one table from start to finish:

```sh
call() { curl -s -X "$1" "127.0.0.1:8080$2" -H "Authorization: Bearer $3" ${4:+--json "$4"}; }
field() { python3 -c "import json, sys; print(json.load(sys.stdin)['$1'])"; }
enter() { curl -s "127.0.0.1:8080/$1" -d "name=$2&password=a+long+password" | field token; }
admin=$(enter login root)
hire() {
  token=$(enter join "$1")
  call PUT "/members/$(call GET /me "$token" | field id)/role" "$admin" "{\"role\":\"$1\"}" >/dev/null
  echo "$token"
}
reporter=$(enter join reporter)
analyst=$(hire analyst) steward=$(hire steward) officer=$(hire privacy_officer)

census=$(python3 -c 'import json
groups = [("Art", "junior", 12), ("Art", "senior", 2), ("Law", "junior", 16),
          ("Law", "senior", 10), ("Math", "junior", 35), ("Math", "senior", 25)]
values = [[major, year] for major, year, count in groups for _ in range(count)]
# These numbers are made up. A real student has to have the same one in every dataset.
students = [{"number": n, "values": v} for n, v in enumerate(values)]
print(json.dumps({"name": "Census", "attributes": ["major", "year"], "students": students}))')

dataset=$(call POST /datasets "$steward" "$census" | field id)
request=$(call POST /requests "$reporter" '{"question":"Majors by year?"}' | field id)
table=$(call POST "/requests/$request/tables" "$analyst" \
  "{\"dataset\":\"$dataset\",\"rows\":\"major\",\"columns\":\"year\"}" | field id)
call POST "/tables/$table/steward-signature" "$steward" | field status
call POST "/tables/$table/officer-signature" "$officer" '{}' | field status
call GET "/requests/$request/table" "$reporter"
```

The last reply has this `sheet`, in which null is a hidden count:

```json
{"columns":["junior","senior"],
 "rows":[{"label":"Art","counts":[null,null],"total":14},
         {"label":"Law","counts":[null,null],"total":26},
         {"label":"Math","counts":[35,25],"total":60}],
 "column_totals":[63,37],"total":100}
```

A later table of juniors by major would show Art's 12, and so give away its 2 seniors. Its review
lists the first table in `near_releases`, with the labels of the count that does it. A total has a
null label, and there's no `cell` if the two tables' whole populations are near.

```json
[{"table":"…","differs_by":0,"cell":{"row":"Art","column":"All"}}]
```

A table of the 51 juniors in Law or Math is near the first too, since 63 - 51 is Art's hidden 12.
That goes for any two shown counts where one has all the other's students, and the rest are exactly
those of a count that either table hides. `cell` is then the table's count, and `differs_by` is the
difference, so the office sees the hidden count there.

## Numbering the students

**When you upload a dataset, give each student the `number` that they have in every other one,** and
never give it to anyone else. Use the university's own student number, and not a position in a file,
as the example does.

The numbers are all that tells the service who is in both of two tables, and it can't tell that they
have changed. If they do, no table of the new dataset is rightly compared with an earlier dataset's
releases. Near releases and giveaways go unlisted, protection doesn't hide what those releases give
away, and nobody is warned. With 1,000 added to each number in the example's census, its juniors by
major show Art's 12 and Law's 16, even if they're protected.

## Percentages

Any release can be collected with `?percent=row` or `?percent=column`, and needs no new signature.
This goes on from the commands above:

```sh
call GET "/requests/$request/table?percent=row" "$reporter"
```

The reply then also has `percentages`, in the form of `sheet`:

```json
{"columns":["junior","senior"],
 "rows":[{"label":"Art","counts":[null,null],"total":100.0},
         {"label":"Law","counts":[null,null],"total":100.0},
         {"label":"Math","counts":[58.3,41.7],"total":100.0}],
 "column_totals":[63.0,37.0],"total":100.0}
```

- With `row`, a count is taken as a percentage of the total at the end of its row, and with `column`,
  of the one at the foot of its column. In a line of totals, that's the grand total. Any other value
  gets 400.
- Each is rounded by itself to one decimal place, with a half going up, so a line needn't add up to 100.
- A hidden count's percentage is null. So is that of a shown count whose total is hidden, since the
  two would tell the total. A shown 0 always gets 0.

## Protecting a table

A count is a cell or a total. It's **public** if it has students, and some release shows a count of
exactly those. It's **telling** if it isn't public and, when shown, gives something away beside a
count of some release. So the 51 is telling once the first table is out. If the 51 goes out first,
the 63 isn't, since only its own table hides the 12, and that table is just near the release.

A pending table's review lists its `giveaways`, which are all its shown counts that are telling and
its hidden counts that are public. For the table of juniors by major, they're:

```json
[{"row":"Art","column":"All"},{"row":"Art","column":null},
 {"row":"Law","column":"All"},{"row":"Law","column":null}]
```

To have them hidden, submit the table with `"protect":true`. This goes on from the commands above:

```sh
request=$(call POST /requests "$reporter" '{"question":"Juniors by major?"}' | field id)
call POST "/requests/$request/tables" "$analyst" "{\"dataset\":\"$dataset\",\"rows\":\"major\",
  \"filters\":[{\"attribute\":\"year\",\"values\":[\"junior\"]}],\"protect\":true}"
```

Its sheet hides Art and Law, and shows Math's 35 and the total of 63. It has no `giveaways` and no
`near_releases`, and is signed and collected like any other.

A protected table hides its small and telling counts, and enough others that a reader who knows its
public counts and its empty cells can't work those out. That may take any count, even the grand
total. It hides public counts only if the table alone would otherwise give a hidden one away or show
it to be small, and its `giveaways` then list them. Covers are chosen one at a time, so it may then
hide more public counts than the fewest that would do.

A table never changes, so a later release may give it a giveaway that it didn't have on submission.
The officer's signature then gets 409 `protection_outdated`. Reject the table, and submit it again.

### What a reader may still learn
- A small or telling count that follows from the public counts and the empty cells, whatever is
  hidden. If a total and all its rows but one are public, so is the last. The review doesn't say
  which counts those are.
- A hidden count that's public, and any further count that was hidden only as a cover.
- That a hidden count is small, or lies in a narrow range. Only the table alone is safe from that.
  An earlier release's 20 students in Art also says that this term's are about 20.
- What follows from sums of several counts of different tables, such as a hidden cell of an earlier
  release. Counts are compared two at a time, and only this table's own lines are added up.
- What a later release gives away, if an officer accepts it.

## Routes

"Office" is analysts, stewards and privacy officers. A steward sees only their own datasets' tables.

| Route | Who | Body or query |
|-|-|-|
| `POST /join`, `POST /login` | anyone | `name`, `password`. The reply has the bearer `token` |
| `GET /healthz` | anyone | |
| `GET /me`, `POST /logout` | any member | |
| `GET /members` | admin | |
| `PUT /members/:id/role` | admin | `role`: `requester`, `analyst`, `steward` or `privacy_officer` |
| `POST /datasets` | steward | `name`, `attributes`, and `students`, each with `values` and a `number` that's theirs in every dataset |
| `GET /datasets` | office | |
| `PUT /datasets/:id/steward` | admin | `steward`, a member's id |
| `POST /requests` | requester | `question` |
| `GET /requests`, `GET /requests/:id` | its requester, office | `?status=` `open`, `in_review`, `released` or `declined` |
| `POST /requests/:id/decline` | analyst | |
| `POST /requests/:id/tables` | analyst | `dataset`, `rows`, and optionally `columns`, `protect` and `filters`, such as `[{"attribute":"year","values":["senior"]}]` |
| `GET /tables` | office | `?request=`, and `?status=` `awaiting_steward`, `awaiting_officer`, `released` or `rejected` |
| `GET /tables/:id` | office | The reply has `protect`. While it's pending, it lists its `near_releases` and `giveaways` |
| `POST /tables/:id/steward-signature` | its dataset's steward | |
| `POST /tables/:id/officer-signature` | privacy officer | `{}`, or `accepted` (the ids of all its near releases) and `reason` |
| `POST /tables/:id/rejection` | office | `reason` |
| `GET /requests/:id/table` | its requester | Optionally `?percent=` `row` or `column` |

A list takes `?limit=` and `?from=`, and returns `items` and `next`, which is the following page's
`from`. An error has an `error` code and a `message`. To retry a write safely, send an
`idempotency-key` header.

## What's proved
The proofs assume that the store and sign-in work as their library says. They're about calls that
return, unless one says otherwise. Those about a table's counts, its percentages and a request's
status start from an empty store, so they don't cover what an earlier version saved.

A reader who has several releases may still work out a hidden count. The proofs stop only the readers
that are described here, and "What it doesn't catch" has the rest.

For every table that any route saves, as counted from its own dataset by its own definition:
- It counts at least 5 records, and no cell or total shows a count of 1 to 4. An upload that has a
  student's number twice is refused.
- Each counted student has exactly one row and one column, and each line's cells add up to its
  total. The labels are sorted, and no line is empty.
- Every visible count is exactly the number of records that pass the filters and have that row's and
  column's labels.
- No row or column has a lone hidden cell, totals included.
- From that table alone, no hidden cell can be worked out, or shown to be under 5. That holds even for
  a reader who knows that the cells with students in them aren't empty.
- A row or a column of 1 to 4 students is hidden whole, zeros included. A table with no small count
  has nothing hidden, unless it's protected and has a telling one. Without protection, hiding cells
  always ends, and never panics.
- A protected table hides each count that was small or telling when it was submitted. A reader who
  knows its empty cells, and the counts that were public then, can't get one of those by adding and
  subtracting its rows and columns. The exception is a count that they could get even if the whole
  table were hidden. One fact that this proof relies on is checked on every call: the cells that are
  chosen to cover a count never include one twice.
- The population that's compared is just the students who were counted, and the group that's
  compared for each cell and total is just the students in it.

For every route, and also checked on every write:
- A table is released only if the officer's signature lists every other release that's near it, and
  gives a reason if there are any. Two tables are near in just these cases:
  - Their populations differ by fewer than 5 students.
  - Each shows a count, the two are unequal, and their students differ by fewer than 5.
  - One hides a count that isn't 0, and the other shows a count of the very same students.
  - Each shows a count, one of those has all the other's students, and the rest are exactly those of
    a count that either table hides. None of the three is 0.
- A protected table isn't released while it shows a telling count, or hides a count that has become
  public since its submission.
- The first signature is from the dataset's steward, and the second from a privacy officer. They're
  two accounts, and neither is the table's requester or its analyst. A rejection is from an analyst,
  an officer or the dataset's steward, in their own name.
- A dataset is uploaded by its own steward. A request is answered or declined by an analyst who
  didn't ask it.
- A submitted table's counts never change. A released table is never changed or removed.
- A request has one table in review at a time, and at most one release. Its status is `in_review`
  just when it has a pending table, and `released` just when it has a release. Once it's released or
  declined, it stays so.
- Only an admin changes a role or moves a dataset. A dataset's records never change. No dataset or
  request is removed, and only a dataset's steward and a request's status change.

For what's sent:
- The collect route returns only the stored table of the caller's own request, with both signatures.
  Each count is in its place, as it is in the review that the signers see, and a sheet's JSON reads
  back the same. The requester is refused just when the request isn't `released`.
- A GET of datasets, requests or tables takes nothing from the student records, for any role. It can
  tell of them only through the tables that were saved, whose labels are values from the records.
  That's proved of the functions that make those replies, which src/privacy.stet lists.
- A table's review, its entry in a list and its collected copy don't tell which students it counts,
  or who is in which cell. The exceptions are for the office: a pending table's `near_releases` and
  `giveaways`, and the near releases that an officer's signature accepted.
- The giveaways that are worked out for a table are just its shown counts that are telling and its
  hidden ones that are public, once each and row by row.
- A table's protection reaches its collected copy only through which counts are hidden.
- A collected table has percentages just when they're asked for. There's then one for each shown 0
  and each shown count whose total is shown, and for no other. Each is in its count's place, is right
  to its one decimal place for the table's records, and reads back the same from its JSON.
- Percentages tell nothing more of a hidden count. Any guess at the hidden counts that fits the sheet,
  and leaves no row or column empty, fits the percentages too.
- Asking for percentages by row or by column changes no refusal, and nothing else in the reply. The
  compiler checks that the collect route saves nothing.

## What's only tested
- That valid work is accepted. A test compares generated runs of reviews with a plain model.
- That an upload saves the records that were sent, a submission saves the definition that was sent,
  and an officer's signature is judged by the `accepted` that was sent.
- That a review shows its near releases, with the right `cell` and difference, and its giveaways.
  Two tests play a reader who subtracts one table's counts from another's, and one compares every
  pair of counts, and what they leave with every hidden one.
- That `protect` is heeded, that protecting a table always ends with a sheet, and where
  `protection_outdated` comes among the refusals.
- That a protected table hides no public count if it could do without. Also that its small and telling
  counts hold against a reader who notices that two cells which add up to 2 are both 1, unless they
  wouldn't with everything hidden.
- That tables which an earlier version saved are given their groups as the server starts.
- That `percent` is read from the query, and that any value but `row` or `column` gets 400.
- That not much more is hidden than has to be.
- That protecting a large table takes under 3 s, and keeps no other write waiting over 2 s. A script
  times 40 tables of 10,000 cells.
- That records and hidden counts stay out of the replies to writes, and that a GET's handler adds
  none to its proved reply. A test has every role try every route, on two datasets that differ only
  in what's hidden, with a table at each stage. It leaves out an analyst's further drafts and a
  `differs_by` that is a hidden count, and doesn't look at timing or the log.
- That a draft for a request which the analyst can't answer tells nothing of the records, and that a
  repeated write doesn't show a table to someone who has lost it.
- That the other routes show a requester nothing of a table or of other people's requests, and the
  names in the JSON.
- Races between reviewers, crashes and disk faults.

The limit of 100 open requests is checked on every write, and isn't proved.

## What it doesn't catch
- Counts are compared two at a time. One may be nearly the sum of several others, or nearly a hidden
  one. Two may also differ by nearly a hidden one, by several together, or by one that only a third
  table hides. Those are left to the privacy officer, and the review doesn't warn of them.
- A missing row or column, or two equal counts, may show that a hidden cell is empty. If a table of
  the juniors in Art or Music has no row for Art, or the same total as Music's juniors alone, then
  Art has none. That alone makes no release near, and no count telling.
- Students whose numbers change between datasets are taken for other students.
- An officer may accept a near release, and the two tables may then give a small group away. "What a
  reader may still learn", above, has the limits of protection.
- A small group's label is shown, though its counts aren't. So a dataset shouldn't have an attribute
  that names a student.
- A reader who knows how cells are chosen, or knows some of the students, may work out a hidden count
  exactly. The proofs leave such readers out.
- The office is trusted. No route shows them records, and no sheet a hidden count. But a near
  release's `differs_by` may be one, and others may follow from drafts and giveaways. An analyst can
  draft any table, and a refused draft, which isn't saved, tells them that a value is absent or that
  a group is under 5.
- The limit on open requests is for each account, so a stranger with many can fill the store.
- An admin could give roles to several accounts of their own.

## Size
A dataset may be 16 MiB of JSON, which is about 400,000 students with two attributes. A table may
have 10,000 cells. On a 4-core machine, the largest of each took under a second, and 100 filters on
that many students took 3 s. Uploading the largest dataset took up to 600 MB of memory.

All data is kept in memory, and each table holds about 40 bytes for each of its students. A table is
compared with every release as it's submitted and signed, and a signature gets 1.5 s at most. Past
that it gets 422 `over_cpu`, and the table can't be released. An officer's signature took:

| Earlier releases | Students in each | Cells in each | Without protection | Protected |
|-|-|-|-|-|
| 1,000 | 30,000 | 300 to 400 | 0.2 s | 0.5 s |
| 70 | 175,000 | 10,000 | 0.5 to 1.4 s, and once refused | 1.1 s, or often refused |

The second row varied that much from run to run, on a shared machine. With those 1,000 releases,
submitting took 0.2 s, or 0.5 s with protection. It took no longer where each hid over 100 cells.
This takes about 10 minutes to check that each step is under a second:

    PROGRAM=$PWD/tmp/main DATA=$(mktemp -d) URL=http://127.0.0.1:8080 stet run slow/many_releases.stet

A table is protected before the write. That's done again inside it, while other writes wait, only if
a release has changed what's public or telling meanwhile. Of about 850 drawn tables of 10,000 cells,
the slowest submission took 1.5 s. It had 10,000 rows of one student each, and a release went out
meanwhile. A table of 5,000 by 2 or 2 by 5,000 usually takes 0.1 to 0.4 s.

Collecting a table of 10,000 cells with its percentages took up to 0.01 s.

The first start on data from before cells were compared takes up to 0.1 s more for each table, or
as long as its filters took. That earlier version then refuses the data, so take a backup first.
The version from before protection may likewise refuse data that this one has written.
