// Collecting a table with its percentages.
import server/scenarios { anonymous, kill, start }
import /src/groups { Cell }
import ./helpers/calls { collect, sign_as_officer, sign_up }
import ./helpers/figures { Draft, Figure, Headcount, students_of_each_kind }
import ./helpers/office { Case, with_cast }
import ./helpers/reading { counts_in, near_ids, percentage_sheet_in }
import ./helpers/samples { by_major, by_year, census_sheet, dataset_of, protected, the_juniors }

test "percentages have the form and the labels of the sheet" with scenarios {
  with_cast(cast => {
    reply = collect(cast.ann, cast.draft(by_year()).release().request, "row")
    expect reply.json_at("sheet") == census_sheet
    expect reply.json_at("percentages")
      == `{"columns":["junior","senior"],"rows":[`
        + `{"label":"Art","counts":[null,null],"total":100.0},`
        + `{"label":"Law","counts":[null,null],"total":100.0},`
        + `{"label":"Math","counts":[58.3,41.7],"total":100.0}],`
        + `"column_totals":[63.0,37.0],"total":100.0}`
  })
}

test "an earlier release has percentages too, and they change nothing else" with scenarios {
  with_cast(cast => {
    request = cast.draft(by_year()).release().request
    plain = collect(cast.ann, request).body
    kill()
    start([])
    expect cast.percentages(request, "column") == "x x 14 / x x 26 / 55.6 67.6 60 / 100 100 100"

    reply = collect(cast.ann, request, "column")
    expect reply.body.replace(`,"percentages":` + reply.json_at("percentages"), "") == plain
    expect collect(cast.ann, request).body == plain and not plain.contains("percentages")
  })
}

test "each percentage is rounded by itself, and a zero has one" with scenarios {
  with_cast(cast => {
    request = cast.with_majors([("Art", 5, 75), ("Law", 0, 20)]).draft(by_year()).release().request
    expect cast.percentages(request, "row") == "6.3 93.8 100 / 0 100 100 / 5 95 100"
  })
}

test "a table of one column has percentages both ways" with scenarios {
  with_cast(cast => {
    request = cast.in_term(0, 0).draft(by_major()).release().request
    expect cast.percentages(request, "column") == "13.3 13.3 / 20 20 / 26.7 26.7 / 40 40 / 100 100"
    expect cast.percentages(request, "row") == "100 100 / 100 100 / 100 100 / 100 100 / 100 100"
  })
}

test "a protected table's hidden counts have no percentages" with scenarios {
  with_cast(cast => {
    _ = cast.draft(by_year()).release()
    request = cast.draft(protected(the_juniors())).release().request
    expect cast.percentages(request, "column") == "x x / x x / 55.6 55.6 / 100 100"
  })
}

// Law's 30 at 20.3% would tell the total of 148, and so that 2 of Art's 20 students have left.
test "no percentage tells a hidden grand total" with scenarios {
  with_cast(cast => {
    _ = cast.in_term(0, 0).draft(by_major()).release()
    spring = cast.in_term(2, 0).draft(protected(by_major()))
    request = spring.release(near_ids(spring.review)).request
    expect counts_in(collect(cast.ann, request)) == "x x / 30 30 / 40 40 / 60 60 / x x"
    expect cast.percentages(request, "column") == "x x / x x / x x / x x / x x"
    expect cast.percentages(request, "row") == "x x / 100 100 / 100 100 / 100 100 / x x"
  })
}

// Math's 20 juniors at 40% would tell its hidden total of 50, and its 30 seniors.
test "without protection too, only a zero has a percentage of a hidden total" with scenarios {
  with_cast(cast => {
    Case { request, review, .. } =
      cast.with_majors([("Art", 2, 0), ("Law", 8, 0), ("Math", 20, 30)]).draft(by_year()).release()
    expect counts_in(review) == "x x x / x 0 x / 20 x x / 30 30 60"
    expect cast.percentages(request, "row") == "x x x / x 0 x / x x x / 50 50 100"
    expect cast.percentages(request, "column") == "x x x / x 0 x / 66.7 x x / 100 100 100"
  })
}

test "percentages go only to whoever may collect the table, by row or by column" with scenarios {
  with_cast(cast => {
    Case { request, table, .. } = cast.draft(by_year()).sign()
    early = collect(cast.ann, request, "row")
    expect early.status() == 409 and early.text_at("error") == "not_released"
    expect collect(cast.ann, request, "total").status() == 400

    expect sign_as_officer(cast.officer, table).status() == 200
    expect collect(sign_up("bo"), request, "row").status() == 404
    expect collect(cast.analyst, request, "row").status() == 403
    expect collect(anonymous(), request, "row").status() == 401
    for percent in [
      "total", "Row", "", "row%20", "0", "row,column", "row&percent=total", "total&percent=row",
    ] {
      expect collect(cast.ann, request, percent).status() == 400
    }
  })
}

fn Figure.percentage(self, figures: [Figure], percent: Str) -> F64? {
  end = if percent == "row" { Cell { ..@cell, column: none } } else { Cell { ..@cell, row: none } }
  total = figures.first_where(it => it.cell == end) else panic("every line has a total")
  if @shown is none or (total.shown is none and not @students.is_empty()) { return none }
  (F64(1_000 * @students.size) / F64(total.students.size)).round() / 10
}

test "percentages agree with a plain model" (headcounts: [Headcount; 8], drafts: [Draft; 2])
    with scenarios {
  set_time_limit(5m)
  students = students_of_each_kind(headcounts)
  with_cast(office => {
    cast = office.with_dataset(dataset_of(["a", "b", "c"], students))
    for draft in drafts {
      case = cast.draft(draft.body())
      request = case.release(near_ids(case.review)).request
      for percent in ["row", "column"] {
        reply = collect(cast.ann, request, percent)
        figures = draft.figures(students, reply)
        expect percentage_sheet_in(reply).lines().join([])
          == figures.map(it => it.percentage(figures, percent))
      }
    }
  })
}
