// A review's giveaways, protecting a table against them, and protection that's outdated.
import json
import tasks
import server/scenarios { kill, start }
import /src/submission { NearRelease }
import ./helpers/calls {
  accepting, ask, collect, hire, reject, sign_as_officer, sign_as_steward, submit,
}
import ./helpers/office { Case, with_cast }
import ./helpers/reading { counts_in, is_clear, is_outdated, near_ids }
import ./helpers/samples { by_major, by_year, census_sheet, juniors, major, protected, the_juniors }

const all_juniors = "12 12 / 16 16 / 35 35 / 63 63"
const protected_juniors = "x x / x x / 35 35 / 63 63"

const junior_giveaways = `[{"row":"Art","column":"All"},{"row":"Art","column":null},`
  + `{"row":"Law","column":"All"},{"row":"Law","column":null}]`

test "a review lists each shown count that's telling, while the table is pending" with scenarios {
  with_cast(cast => {
    first = cast.draft(by_year())
    Case { table, review, .. } = cast.draft(the_juniors())
    expect first.review.json_at("giveaways") == "[]" and review.json_at("giveaways") == "[]"

    earlier = first.release().table
    expect counts_in(review) == all_juniors and review.json_at("protect") == "false"
    expect cast.officer.get("/tables/{table}").json_at("giveaways") == junior_giveaways
    expect sign_as_steward(cast.steward, table).json_at("giveaways") == junior_giveaways

    released = sign_as_officer(cast.officer, table, accepting([earlier]))
    expect released.text_at("status") == "released" and not released.contains("giveaways")
  })
}

test "a review lists each hidden count that's public" with scenarios {
  with_cast(cast => {
    _ = cast.draft(the_juniors()).release()
    review = cast.draft(by_year()).review
    expect review.json_at("sheet") == census_sheet
    expect review.json_at("giveaways")
      == `[{"row":"Art","column":"junior"},{"row":"Art","column":null},`
        + `{"row":"Law","column":"junior"}]`
  })
}

test "only the review says that a table is protected" with scenarios {
  with_cast(cast => {
    not_a_bool = by_year().put("protect", "yes")
    expect submit(cast.analyst, ask(cast.ann), cast.dataset, not_a_bool).status() == 400
    case = cast.draft(protected(by_year()))
    expect case.review.json_at("sheet") == census_sheet and case.review.json_at("protect") == "true"
    expect is_clear(case.review)

    table = case.release().table
    expect cast.officer.get("/tables/{table}").json_at("protect") == "true"
    collected = collect(cast.ann, case.request)
    expect json.parse(collected.body).root().entries().map(it => "{it.name}")
      == ["dataset", "definition", "released_at", "sheet"]
    expect not collected.body.contains("protect") and not collected.body.contains("giveaways")
  })
}

test "a protected table hides its telling counts" with scenarios {
  with_cast(cast => {
    _ = cast.draft(by_year()).release()
    Case { request, table, review, .. } = cast.draft(protected(the_juniors())).sign()
    expect counts_in(review) == protected_juniors and is_clear(review)
    expect sign_as_officer(cast.officer, table).status() == 200
    expect counts_in(collect(cast.ann, request)) == protected_juniors
  })
}

test "a protected table shows the counts that an accepted release made public" with scenarios {
  with_cast(cast => {
    first = cast.draft(by_year()).release().table
    second = cast.draft(the_juniors()).release([first]).table
    case = cast.draft(protected(the_juniors()))
    expect counts_in(case.review) == all_juniors and case.review.json_at("giveaways") == "[]"
    expect near_ids(case.review) == [first, second]
    _ = case.release([first, second])
  })
}

test "a protected table takes its covers from the counts that aren't public" with scenarios {
  with_cast(cast => {
    _ = cast.draft(the_juniors()).release()
    review = cast.draft(protected(by_year())).review
    expect counts_in(review) == "12 x x / 16 x x / 35 25 60 / 63 37 100" and is_clear(review)
  })
}

test "a row that has changed is hidden in place of a smaller one that's public" with scenarios {
  with_cast(cast => {
    _ = cast.in_term(0, 0).draft(by_major()).release()
    expect counts_in(cast.in_term(2, 10).draft(protected(by_major())).review)
      == "x x / 30 30 / 40 40 / x x / 138 138"
  })
}

test "the grand total may be hidden, and a near release still has to be accepted" with scenarios {
  with_cast(cast => {
    fall = cast.in_term(0, 0).draft(by_major()).release().table
    Case { table, review, .. } = cast.in_term(2, 0).draft(protected(by_major())).sign()
    expect counts_in(review) == "x x / 30 30 / 40 40 / 60 60 / x x"
    expect review.json_at("giveaways") == "[]"
    expect review.json_at("near_releases")
      == json.encode([NearRelease { table: fall, differs_by: 2 }])

    refused = sign_as_officer(cast.officer, table)
    expect refused.status() == 409 and refused.text_at("error") == "near_release"
    expect sign_as_officer(cast.officer, table, accepting([fall])).text_at("status") == "released"
  })
}

test "a table is protected against a release that goes out while it's being built" with scenarios {
  with_cast(cast => {
    (earlier, request) = (cast.draft(by_year()).sign().table, ask(cast.ann))
    replies = simulate(only: [], () => tasks.map_index(2, i => {
      if i == 0 {
        return submit(cast.analyst, request, cast.dataset, protected(the_juniors()))
      }

      sign_as_officer(cast.officer, earlier)
    }))

    // Whichever was saved first, the review of a new protected table has no telling count.
    expect replies[1].status() == 200 and is_clear(replies[0])
    expect [all_juniors, protected_juniors].has(counts_in(replies[0]))
  })
}

test "a protected table that a later release makes telling has to be submitted again"
    with scenarios {
  with_cast(cast => {
    Case { request, table, review, .. } = cast.draft(protected(the_juniors())).sign()
    expect counts_in(review) == all_juniors
    later = cast.draft(by_year()).release().table
    kill()
    start([])

    stale = cast.officer.get("/tables/{table}")
    expect counts_in(stale) == all_juniors and stale.json_at("giveaways") == junior_giveaways
    expect is_outdated(sign_as_officer(cast.officer, table))
    expect is_outdated(sign_as_officer(cast.officer, table, accepting([later])))
    expect cast.officer.get("/tables/{table}").body == stale.body
    expect stale.text_at("status") == "awaiting_officer"

    expect reject(cast.officer, table).status() == 200
    again = cast.answer(request, protected(the_juniors()))
    expect counts_in(again.review) == protected_juniors and is_clear(again.review)
    _ = again.release()
  })
}

test "refusals for role and status come before the one for outdated protection" with scenarios {
  with_cast(cast => {
    table = cast.draft(protected(the_juniors())).table
    _ = cast.draft(by_year()).release()
    expect sign_as_officer(cast.officer, table).text_at("error") == "wrong_status"
    expect sign_as_steward(cast.steward, table).status() == 200
    expect sign_as_officer(cast.analyst, table).text_at("error") == "wrong_role"
    expect reject(cast.officer, table).status() == 200
    expect sign_as_officer(cast.officer, table).text_at("error") == "wrong_status"
  })
}

test "a protected table is outdated only while its new giveaways last" with scenarios {
  with_cast(cast => {
    shown = cast.draft(protected(the_juniors())).table
    first = cast.draft(by_year()).release().table
    hiding = cast.draft(protected(the_juniors())).table
    for table in [shown, hiding] { expect sign_as_steward(cast.steward, table).status() == 200 }
    expect is_outdated(sign_as_officer(cast.officer, shown, accepting([first])))

    // This makes the counts public, both where they're shown and where they're hidden.
    second = cast.draft(the_juniors()).release([first]).table
    expect is_outdated(sign_as_officer(cast.officer, hiding, accepting([first, second])))
    expect sign_as_officer(cast.officer, shown, accepting([first, second])).status() == 200
  })
}

test "a giveaway that a protected table had on submission doesn't outdate it" with scenarios {
  with_cast(cast => {
    // Every other count is public, so the table alone needs one of those to cover Art's.
    first = cast.draft(by_year()).release().table
    _ = cast.draft(by_major().put("filters", juniors + [major("Law")])).release([first])
    case = cast.draft(protected(the_juniors()))
    expect counts_in(case.review) == protected_juniors
    expect case.review.json_at("giveaways")
      == `[{"row":"Law","column":"All"},{"row":"Law","column":null}]`
    _ = case.release(near_ids(case.review))
  })
}

test "when two officers sign at once, a protected table goes out only if it's first"
    with scenarios {
  with_cast(cast => {
    table = cast.draft(protected(the_juniors())).sign().table
    plain = cast.draft(by_year()).sign().table
    pia = hire("pia", "privacy_officer")
    replies = simulate(only: [], () => tasks.map_index(2, i => {
      if i == 0 {
        return sign_as_officer(cast.officer, table, accepting([plain]))
      }

      sign_as_officer(pia, plain, accepting([table]))
    }))

    was_first = replies[1].int_at("officer_signature.accepted.size") == 1
    expect if was_first { replies[0].status() == 200 } else { is_outdated(replies[0]) }
  })
}
