// Releases that are near a table, which its officer has to accept.
import json
import tasks
import server/scenarios { kill, start }
import /src/submission { NearRelease }
import ./helpers/calls { accepting, ask, hire, reject, sign_as_officer, sign_up, submit, upload }
import ./helpers/office { with_cast }
import ./helpers/reading { counts_in, is_clear }
import ./helpers/samples {
  by_year, by_year_of, census, home_students, juniors, major, math_juniors, protected, the_juniors,
}

test "a table near an earlier release needs the officer to accept it, with a reason"
    with scenarios {
  with_cast(cast => {
    earlier = cast.draft(by_year()).release().table
    _ = cast.draft(by_year_of(math_juniors)).release()
    table = cast.draft(by_year_of(home_students)).sign().table
    near = json.encode([NearRelease { table: earlier, differs_by: 2 }])
    expect cast.officer.get("/tables/{table}").json_at("near_releases") == near

    expect sign_as_officer(cast.officer, table, accepting([])).text_at("error") == "near_release"
    expect sign_as_officer(cast.officer, table, accepting(["another"])).text_at("error")
      == "near_release"
    no_reason = json.object().put("accepted", [earlier]).finish()
    expect sign_as_officer(cast.officer, table, no_reason).text_at("error") == "needs_reason"
    expect sign_as_officer(cast.officer, table, accepting([earlier]))
        .json_at("officer_signature.accepted")
      == near
  })
}

test "a signature records each near release once, whatever else the officer lists" with scenarios {
  with_cast(cast => {
    earlier = cast.draft(by_year()).release().table
    table = cast.draft(the_juniors()).sign().table
    released = sign_as_officer(cast.officer, table, accepting([earlier, earlier, "nothing"]))
    expect released.text_at("status") == "released"
    expect released.int_at("officer_signature.accepted.size") == 1
    expect released.text_at("officer_signature.accepted.0.table") == earlier
  })
}

// The first release shows 14 students in Art, and hides its 12 juniors and 2 seniors. It hides
// Law's 16 and 10 too, since the columns' totals would then tell Art's.
test "a table that gives away an earlier release's hidden count is near it" with scenarios {
  with_cast(cast => {
    earlier = cast.draft(by_year()).release().table
    filters = each(juniors + [major("Art")], juniors, [major("Law")])
    table = cast.draft(by_year_of(filters)).sign().table
    expect sign_as_officer(cast.officer, table, accepting([])).status() == 409
    expect sign_as_officer(cast.officer, table, accepting([earlier])).text_at("status")
      == "released"
  })
}

test "the review names the count that gives something away, whichever table came first"
    with scenarios {
  with_cast(cast => {
    earlier = cast.draft(by_year_of(juniors + [major("Art")])).release().table
    reply = cast.draft(by_year()).review
    expect reply.text_at("near_releases.0.table") == earlier
    expect reply.json_at("near_releases.0.cell") == `{"row":"Art","column":"junior"}`
    expect reply.int_at("near_releases.0.differs_by") == 0
  })
}

test "releases are compared across datasets, requesters and restarts" with scenarios {
  with_cast(cast => {
    _ = cast.draft(by_year()).release()
    kill()
    start([])
    corrected = upload(cast.steward, census().replace("7099", "9999")).text_at("id")
    submitted = submit(cast.analyst, ask(sign_up("bo")), corrected, by_year())
    expect submitted.int_at("near_releases.0.differs_by") == 2
  })
}

// README warns stewards of this.
test "students who are given new numbers are taken for others" with scenarios {
  with_cast(cast => {
    _ = cast.draft(by_year()).release()
    review = cast.with_dataset(census(first_number: 8_000)).draft(protected(the_juniors())).review
    expect counts_in(review) == "12 12 / 16 16 / 35 35 / 63 63" and is_clear(review)
  })
}

test "a table that was never released isn't compared" with scenarios {
  with_cast(cast => {
    expect reject(cast.officer, cast.draft(by_year()).sign().table).status() == 200
    _ = cast.draft(by_year()).sign()
    _ = cast.draft(by_year_of(home_students)).release()
  })
}

test "when two officers sign near tables at once, the second is stopped" with scenarios {
  with_cast(cast => {
    cases = [cast.draft(by_year()).sign(), cast.draft(by_year_of(home_students)).sign()]
    officers = [cast.officer, hire("pia", "privacy_officer")]
    statuses = simulate(only: [], () => {
      tasks.map_index(2, i => sign_as_officer(officers[i], cases[i].table, accepting([])).status())
    })

    expect statuses.sorted() == [200, 409]
  })
}
