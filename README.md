# Student Statistics Release Review

An HTTP service that reviews tables of student counts before a university releases them. It hides
counts of 1 to 4, and the further cells that would give them away. It also compares each table's
students with those of every earlier release.

1. A **steward** uploads a dataset of made-up student records.
2. A **requester**, such as a department or a reporter, asks a question.
3. An **analyst** submits a table in answer. The service counts it and hides its cells.
4. The dataset's steward signs it, and then a **privacy officer** does. If its students differ from
   an earlier release's by fewer than 5, the officer has to accept that release, with a reason.
5. The requester collects it.

Everyone joins as a requester, and an admin gives out the other roles. NOTES.md has the choices
that were made where the spec is silent.

## Running it

    stet build
    ADMIN_NAME=root ADMIN_PASSWORD='a long password' tmp/main

It listens on `HOST` and `PORT` (127.0.0.1 and 8080), and keeps its data in the folder `DATA`
(data). In another shell, this takes one table from start to finish:

```sh
call() { curl -s -X "$1" "127.0.0.1:8080$2" -H "Authorization: Bearer $3" ${4:+--json "$4"}; }
field() { python3 -c "import json, sys; print(json.load(sys.stdin)['$1'])"; }
enter() { curl -s "127.0.0.1:8080/$1" -d "name=$2&password=a+long+password" | field token; }
admin=$(enter login root)
hire() {
  token=$(enter join "$1")
  call PUT "/members/$(call GET /me "$token" | field id)/role" "$admin" "{\"role\":\"$1\"}" >/dev/null
  echo "$token"
}
reporter=$(enter join reporter)
analyst=$(hire analyst) steward=$(hire steward) officer=$(hire privacy_officer)

census=$(python3 -c 'import json
groups = [("Art", "junior", 12), ("Art", "senior", 2), ("Law", "junior", 16),
          ("Law", "senior", 10), ("Math", "junior", 35), ("Math", "senior", 25)]
values = [[major, year] for major, year, count in groups for _ in range(count)]
students = [{"number": n, "values": v} for n, v in enumerate(values)]
print(json.dumps({"name": "Census", "attributes": ["major", "year"], "students": students}))')

dataset=$(call POST /datasets "$steward" "$census" | field id)
request=$(call POST /requests "$reporter" '{"question":"Majors by year?"}' | field id)
table=$(call POST "/requests/$request/tables" "$analyst" \
  "{\"dataset\":\"$dataset\",\"rows\":\"major\",\"columns\":\"year\"}" | field id)
call POST "/tables/$table/steward-signature" "$steward" | field status
call POST "/tables/$table/officer-signature" "$officer" '{}' | field status
call GET "/requests/$request/table" "$reporter"
```

The last reply has this `sheet`, in which null is a hidden count:

```json
{"columns":["junior","senior"],
 "rows":[{"label":"Art","counts":[null,null],"total":14},
         {"label":"Law","counts":[null,null],"total":26},
         {"label":"Math","counts":[35,25],"total":60}],
 "column_totals":[63,37],"total":100}
```

## Routes

"Office" is analysts, stewards and privacy officers. A steward sees only their own datasets' tables.

| Route | Who | Body or query |
|-|-|-|
| `POST /join`, `POST /login` | anyone | `name`, `password`. The reply has the bearer `token` |
| `GET /healthz` | anyone | |
| `GET /me`, `POST /logout` | any member | |
| `GET /members` | admin | |
| `PUT /members/:id/role` | admin | `role`: `requester`, `analyst`, `steward` or `privacy_officer` |
| `POST /datasets` | steward | `name`, `attributes`, and `students`, each with a `number` and `values` |
| `GET /datasets` | office | |
| `PUT /datasets/:id/steward` | admin | `steward`, a member's id |
| `POST /requests` | requester | `question` |
| `GET /requests`, `GET /requests/:id` | its requester, office | `?status=` `open`, `in_review`, `released` or `declined` |
| `POST /requests/:id/decline` | analyst | |
| `POST /requests/:id/tables` | analyst | `dataset`, `rows`, and optionally `columns` and `filters`, such as `[{"attribute":"year","values":["senior"]}]` |
| `GET /tables` | office | `?request=`, and `?status=` `awaiting_steward`, `awaiting_officer`, `released` or `rejected` |
| `GET /tables/:id` | office | While it's pending, the reply lists its `near_releases` |
| `POST /tables/:id/steward-signature` | its dataset's steward | |
| `POST /tables/:id/officer-signature` | privacy officer | `{}`, or `accepted` (the ids of all its near releases) and `reason` |
| `POST /tables/:id/rejection` | office | `reason` |
| `GET /requests/:id/table` | its requester | |

A list takes `?limit=` and `?from=`, and returns `items` and `next`, which is the following page's
`from`. An error has an `error` code and a `message`. To retry a write safely, send an
`idempotency-key` header.

## What's proved
For every table that's built:
- No cell or total shows a count of 1 to 4.
- No row or column has a lone hidden cell, totals included. More than that, each hidden cell is a
  corner of a rectangle of hidden cells, so combining several rows and columns doesn't isolate it.
- Every visible count is exactly the number of the dataset's records that pass the filters and have
  that row's and column's labels, and it's in the same place in the reply's record.
- A table with no small count has nothing hidden.
- The population that's compared is just the students who were counted.

For every route, assuming that the store and sign-in work as their library says:
- A table is released only if the officer's signature lists every other release whose population
  differs from it by fewer than 5 students, and gives a reason if there are any.
- The first signature is from the dataset's steward, and the second from a privacy officer. They're
  two people, and neither is the table's requester or its analyst.
- A submitted table's counts never change. A released table is never changed or removed.
- Only an admin changes a role or moves a dataset, and a dataset's records never change.

Those four are also checked on every write. Lastly, the function that finds a table to collect
returns only one that has both signatures, and only to its requester.

## What's only tested
- That hidden cells can't be worked out from knowing that they aren't empty, as two cells that add
  up to 2 could be, and that each might be 5 or more. A test plays the reader on generated tables.
- That a small row's or column's zeros are hidden, that a rectangle can always be found, and that
  not much more is hidden than has to be.
- That valid work is accepted, that the submit route saves the table it built, that the other routes
  show a requester nothing of a table or of other people's requests, and the JSON that's sent.
- Races between reviewers, crashes and disk faults.

## What it doesn't catch
- Only whole populations are compared, two at a time. A row of one table may be near the whole of
  another, or a third table may be nearly the sum of two. Those are left to the privacy officer.
- An officer may accept a near release, and the two tables may then give a small group away.
- A small group's label is shown, though its counts aren't. A reader who knows how cells are chosen,
  or knows some of the students, may narrow down a hidden count.
- The office is trusted. Its members can't read records or hidden counts, but they see drafts and
  small differences. An admin could give roles to several accounts of their own.

## Size
A dataset may be 16 MiB of JSON, which is about 400,000 students with two attributes. A table may
have 10,000 cells. On a 4-core machine, the largest of each took under a second, and 100 filters on
that many students took 2 s. Uploading the largest dataset took up to 600 MB of memory.

All data is kept in memory, and each table holds 8 bytes for each of its students. With 500 releases
of the same 50,000 students, a signature took 0.1 s. That grows with both numbers, and a write gets
about 1 s at most.
