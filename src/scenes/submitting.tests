// Submitting a table in answer to a request.
import tasks
import server/scenarios { kill, start }
import /src/records { Label }
import /src/tabulation { Filter }
import ./helpers/calls { ask, decline, hire, set_role, submit, upload }
import ./helpers/office { with_cast }
import ./helpers/reading { counts_in, sheet_in }
import ./helpers/samples {
  by_major, by_year, by_year_of, census, census_sheet, dataset_of, juniors, students_in,
}

test "an analyst's table has its cells hidden, and only the office sees it" with scenarios {
  with_cast(cast => {
    request = ask(cast.ann)
    for member in [cast.ann, cast.steward, cast.officer] {
      expect submit(member, request, cast.dataset, by_year()).status() == 403
    }

    id = submit(cast.analyst, request, cast.dataset, by_year()).text_at("id")
    expect cast.ann.get("/requests/{request}").text_at("status") == "in_review"
    for member in [cast.analyst, cast.steward, cast.officer] {
      expect member.get("/tables/{id}").json_at("sheet") == census_sheet
    }

    expect cast.ann.get("/tables/{id}").status() == 403
    expect hire("sam", "steward").get("/tables/{id}").status() == 404
  })
}

test "each table is counted from the dataset that it names" with scenarios {
  with_cast(cast => {
    renamed = upload(cast.steward, census().replace("Math", "Music")).text_at("id")
    kill()
    start([])
    for (dataset, major) in [(cast.dataset, "Math"), (renamed, "Music")] {
      submitted = submit(cast.analyst, ask(cast.ann), dataset, by_year())
      expect submitted.text_at("dataset") == dataset
      expect submitted.json_at("sheet") == census_sheet.replace("Math", major)
    }
  })
}

test "a table's labels are compared exactly, and sorted by their bytes" with scenarios {
  with_cast(cast => {
    students = students_in([(["law"], 5), (["Law"], 6), (["Économie"], 7), (["9"], 8), (["10"], 9)])
    review = cast.with_dataset(dataset_of(["major"], students)).draft(by_major()).review
    expect sheet_in(review).rows.map(it => it.label) == ["10", "9", "Law", "law", "Économie"]
    expect counts_in(review) == "9 9 / 8 8 / 6 6 / 5 5 / 7 7 / 35 35"
  })
}

test "a table may have 100 filters" with scenarios {
  with_cast(cast => {
    for (size, status) in [(100, 201), (101, 400)] {
      body = by_major().put("filters", List.filled(size, juniors[0]))
      expect submit(cast.analyst, ask(cast.ann), cast.dataset, body).status() == status
    }
  })
}

test "a misspelled field is refused, and not ignored" with scenarios {
  with_cast(cast => {
    request = ask(cast.ann)
    body = each(by_major().put("filter", juniors), by_major().put("protected", true))
    refused = submit(cast.analyst, request, cast.dataset, body)
    expect refused.status() == 400 and refused.text_at("error") == "unknown_name"
    expect cast.ann.get("/requests/{request}").text_at("status") == "open"
  })
}

test "a table that's refused leaves its request open" with scenarios {
  with_cast(cast => {
    request = ask(cast.ann)
    exchange = Filter { attribute: "kind", values: ["exchange"] }
    expect submit(cast.analyst, request, cast.dataset, by_year_of([exchange])).status() == 422
    expect submit(cast.analyst, request, "nothing", by_year()).status() == 400
    expect submit(cast.analyst, "nothing", cast.dataset, by_year()).status() == 404
    expect cast.ann.get("/requests/{request}").text_at("status") == "open"
  })
}

test "a requester who becomes an analyst can't answer their own request" with scenarios {
  with_cast(cast => {
    request = ask(cast.ann)
    set_role(cast.ann, "analyst")
    expect submit(cast.ann, request, cast.dataset, by_year()).text_at("error") == "own_work"
  })
}

test "when two analysts answer one request at once, only one succeeds" with scenarios {
  with_cast(cast => {
    (request, analysts) = (ask(cast.ann), [cast.analyst, hire("amy", "analyst")])
    statuses = simulate(only: [], () => {
      tasks.map_index(2, i => submit(analysts[i], request, cast.dataset, by_year()).status())
    })

    expect statuses.sorted() == [201, 409]
  })
}

test "a draft for no request doesn't tell whether a group is small" with scenarios {
  with_cast(cast => {
    exchange = Filter { attribute: "kind", values: ["exchange"] }
    expect submit(cast.analyst, "nothing", cast.dataset, by_year_of([exchange])).status() == 404
  })
}

// Among these are a group of two students, and a value that nobody has.
table Trait | attribute: Label | value: Label {
  art       | "major"          | "Art"
  music     | "major"          | "Music"
  senior    | "year"           | "senior"
  exchange  | "kind"           | "exchange"
}

type Traits = List<Trait> where it.size <= 3

test "a request that an analyst can't answer gets one refusal, whatever the records hold" (
  traits: Traits,
) with scenarios {
  with_cast(cast => {
    (own, declined, in_review) = (ask(cast.ann), ask(cast.ann), cast.draft(by_year()).request)
    released = cast.draft(by_year()).release().request
    expect decline(cast.analyst, declined).status() == 200
    set_role(cast.ann, "analyst")

    filters = traits.map(it => Filter { attribute: it.attribute, values: [it.value] })
    expect submit(cast.analyst, "nothing", cast.dataset, by_year_of(filters)).text_at("error")
      == "not_found"
    expect submit(cast.ann, own, cast.dataset, by_year_of(filters)).text_at("error") == "own_work"
    for closed in [declined, in_review, released] {
      expect submit(cast.analyst, closed, cast.dataset, by_year_of(filters)).text_at("error")
        == "not_open"
    }
  })
}

test "a draft under a used key gets one refusal, whatever the records hold" (traits: Traits)
    with scenarios {
  with_cast(cast => {
    analyst = cast.analyst.with_header("idempotency-key", "k")
    expect submit(analyst, ask(cast.ann), cast.dataset, by_year()).status() == 201
    filters = traits.map(it => Filter { attribute: it.attribute, values: [it.value] })
    expect submit(analyst, ask(cast.ann), cast.dataset, by_year_of(filters)).text_at("error")
      == "key_reused"
  })
}
