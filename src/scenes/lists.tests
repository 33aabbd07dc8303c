// Lists and their pages.
import server/scenarios
import ./helpers/calls { hire, upload }
import ./helpers/office { with_cast }
import ./helpers/reading { ids_in }
import ./helpers/samples { by_year, by_year_of, census, juniors }

test "each reviewer can list the tables that wait for them" with scenarios {
  with_cast(cast => {
    (fresh, signed) = (cast.draft(by_year()), cast.draft(by_year_of(juniors)).sign())
    expect ids_in(cast.steward.get("/tables?status=awaiting_steward")) == [fresh.table]
    expect ids_in(cast.officer.get("/tables?status=awaiting_officer")) == [signed.table]
    expect ids_in(cast.analyst.get("/tables")) == [fresh.table, signed.table]
    expect ids_in(cast.analyst.get("/tables?request={signed.request}")) == [signed.table]
    expect ids_in(cast.analyst.get("/tables?request={signed.request}&status=released")).is_empty()
    expect ids_in(hire("sam", "steward").get("/tables")).is_empty()
    expect cast.ann.get("/tables").status() == 403
  })
}

test "a list comes in pages of 1 to 200, and `next` leads from one to the following"
    with scenarios {
  with_cast(cast => {
    for _ in 0..2 { expect upload(cast.steward, census()).status() == 201 }
    for _ in 0..3 { _ = cast.draft(by_year()) }
    for list in [
      "/datasets?", "/requests?", "/tables?", "/requests?status=in_review&",
      "/tables?status=awaiting_steward&",
    ] {
      first = cast.analyst.get("{list}limit=2")
      second = cast.analyst.get("{list}limit=2&from={first.text_at("next")}")
      expect ids_in(first).size == 2 and ids_in(second).size == 1
      expect second.json_at("next") == "null"
      expect ids_in(cast.analyst.get("{list}limit=200")) == ids_in(first) + ids_in(second)
      for limit in [0, 201] {
        expect cast.analyst.get("{list}limit={limit}").status() == 400
      }
    }
  })
}
