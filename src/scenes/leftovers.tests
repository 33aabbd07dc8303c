// Hidden counts that are left over when one shown count is taken from another.
import json
import server/scenarios { Reply, kill, start }
import /src/groups { Cell }
import /src/records { Label }
import /src/submission { NearRelease }
import /src/tabulation { Filter }
import ./helpers/calls { accepting, sign_as_officer }
import ./helpers/office { Case, with_cast }
import ./helpers/reading { counts_in, is_clear, is_outdated, near_releases_in }
import ./helpers/samples { by_major, by_year, census_sheet, juniors, protected }

// The first release shows 63 juniors, 35 of them in Math, and hides Art's 12 and Law's 16.
fn juniors_in(take majors: List<Label>) -> List<Filter> {
  juniors + [Filter { attribute: "major", values: majors }]
}

fn total_of_juniors(take majors: List<Label>) -> json.Writer {
  json.object().put("rows", "year").put("filters", juniors_in(majors))
}

fn the_51() -> json.Writer { total_of_juniors(["Law", "Math"]) }

fn only_near_release(review: Reply) -> NearRelease {
  near = near_releases_in(review)
  expect near.size == 1
  near[0]
}

test "a count that leaves a release's hidden one, by one subtraction, is telling" with scenarios {
  with_cast(cast => {
    earlier = cast.draft(by_year()).release().table
    (other_major, count) = each(("Law", 51), ("Art", 47))
    Case { table, review, .. } = cast.draft(total_of_juniors([other_major, "Math"])).sign()
    expect counts_in(review) == "{count} {count} / {count} {count}"
    expect review.json_at("giveaways")
      == `[{"row":"junior","column":"All"},{"row":"junior","column":null},`
        + `{"row":null,"column":"All"},{"row":null,"column":null}]`

    near = only_near_release(review)
    expect near.table == earlier and near.differs_by is 12 | 16 and near.cell is not none

    refused = sign_as_officer(cast.officer, table)
    expect refused.status() == 409 and refused.text_at("error") == "near_release"
    expect sign_as_officer(cast.officer, table, accepting([earlier])).text_at("status")
      == "released"
  })
}

test "a protected table hides a count that leaves a release's hidden one" with scenarios {
  with_cast(cast => {
    _ = cast.draft(by_year()).release()
    kill()
    start([])
    Case { table, review, .. } = cast.draft(protected(the_51())).sign()
    expect counts_in(review) == "x x / x x" and is_clear(review)
    expect sign_as_officer(cast.officer, table).text_at("status") == "released"
  })
}

test "if only the table hides what's left over, the release is near but nothing is telling"
    with scenarios {
  with_cast(cast => {
    table = cast.draft(the_51()).release().table
    review = cast.draft(by_year().put("protect", each(true, false))).review
    expect review.json_at("sheet") == census_sheet and review.json_at("giveaways") == "[]"
    expect [
      NearRelease { table, differs_by: 12, cell: Cell { row: none, column: "junior" } },
      NearRelease { table, differs_by: 16, cell: Cell { row: "Math", column: "junior" } },
    ].has(only_near_release(review))
  })
}

test "a protected table is outdated once its count leaves a later release's hidden one"
    with scenarios {
  with_cast(cast => {
    Case { table, review, .. } = cast.draft(protected(the_51())).sign()
    expect counts_in(review) == "51 51 / 51 51"

    later = cast.draft(by_year()).sign().table
    expect sign_as_officer(cast.officer, later).text_at("status") == "released"
    expect is_outdated(sign_as_officer(cast.officer, table, accepting([later])))
  })
}

test "a count that leaves a shown one, or several hidden ones, gives nothing away" with scenarios {
  with_cast(cast => {
    _ = cast.draft(by_year()).release()
    review = cast.draft(total_of_juniors(["Art", "Law"])).review
    expect counts_in(review) == "28 28 / 28 28" and is_clear(review)
  })
}

// With no row for Art, the second table says that Law has all of the other 16 juniors.
test "a table with a missing row is near a release, though that shows both counts" with scenarios {
  with_cast(office => {
    cast = office.with_majors([("Art", 0, 3), ("Law", 16, 10), ("Math", 35, 25)])
    first = cast.draft(by_year())
    expect counts_in(first.review) == "x x x / x x x / 35 25 60 / 51 38 89"
    earlier = first.release().table

    body = by_major().put("filters", juniors_in(["Art", "Math"]))
    review = cast.draft(body.put("protect", each(true, false))).review
    expect counts_in(review) == "35 35 / 35 35" and review.json_at("giveaways") == "[]"
    near = only_near_release(review)
    expect near.table == earlier and near.differs_by == 16
  })
}
