// Lists and their pages.
import server/scenarios
import ./helpers/calls { hire }
import ./helpers/office { with_cast }
import ./helpers/reading { ids_in }
import ./helpers/samples { by_year, by_year_of, juniors }

test "each reviewer can list the tables that wait for them" with scenarios {
  with_cast(cast => {
    (fresh, signed) = (cast.draft(by_year()), cast.draft(by_year_of(juniors)).sign())
    expect ids_in(cast.steward.get("/tables?status=awaiting_steward")) == [fresh.table]
    expect ids_in(cast.officer.get("/tables?status=awaiting_officer")) == [signed.table]
    expect ids_in(cast.analyst.get("/tables")) == [fresh.table, signed.table]
    expect ids_in(cast.analyst.get("/tables?request={signed.request}")) == [signed.table]
    expect ids_in(cast.analyst.get("/tables?request={signed.request}&status=released")).is_empty()
    expect ids_in(hire("sam", "steward").get("/tables")).is_empty()
    expect cast.ann.get("/tables").status() == 403
  })
}
