// Signing a table, rejecting it and collecting it.
import tasks
import server/scenarios
import ./helpers/calls {
  collect, hand_over, hire, id_of, log_in, reject, set_role, sign_as_officer, sign_as_steward,
  sign_up, submit,
}
import ./helpers/office { Case, with_cast }
import ./helpers/samples { by_year, by_year_of, census_sheet, home_students, juniors }

test "only the dataset's steward signs for it, once" with scenarios {
  with_cast(cast => {
    table = cast.draft(by_year()).table
    for member in [cast.ann, cast.analyst, cast.officer] {
      expect sign_as_steward(member, table).status() == 403
    }

    expect sign_as_steward(hire("sam", "steward"), table).status() == 404
    signed = sign_as_steward(cast.steward, table)
    expect signed.text_at("status") == "awaiting_officer"
    expect signed.text_at("steward_signature.by") == id_of(cast.steward)
    expect sign_as_steward(cast.steward, table).status() == 409
  })
}

test "whoever asked for a table or built it can't sign it as its new steward" with scenarios {
  with_cast(cast => {
    table = cast.draft(by_year()).table
    for member in [cast.ann, cast.analyst] {
      set_role(member, "steward")
      expect hand_over(log_in("root"), cast.dataset, to: member).status() == 200
      expect sign_as_steward(member, table).text_at("error") == "own_work"
    }

    expect sign_as_steward(cast.steward, table).status() == 404
  })
}

test "an officer's signature follows the steward's, and is final" with scenarios {
  with_cast(cast => {
    Case { request, table, .. } = cast.draft(by_year())
    expect sign_as_officer(cast.officer, table).status() == 409
    expect sign_as_steward(cast.steward, table).status() == 200
    for member in [cast.ann, cast.analyst, cast.steward] {
      expect sign_as_officer(member, table).status() == 403
    }

    // With no near release, there's nothing to accept or to explain.
    expect sign_as_officer(cast.officer, table).text_at("status") == "released"
    expect cast.ann.get("/requests/{request}").text_at("status") == "released"
    expect sign_as_officer(cast.officer, table).status() == 409
    expect reject(cast.officer, table).status() == 409
  })
}

test "one person can't give both signatures" with scenarios {
  with_cast(cast => {
    table = cast.draft(by_year()).sign().table
    set_role(cast.steward, "privacy_officer")
    expect sign_as_officer(cast.steward, table).text_at("error") == "own_work"
  })
}

test "a steward's signature stands when they lose their dataset and their role" with scenarios {
  with_cast(cast => {
    Case { request, table, .. } = cast.draft(by_year()).sign()
    expect hand_over(log_in("root"), cast.dataset, to: hire("sam", "steward")).status() == 200
    set_role(cast.steward, "requester")

    released = sign_as_officer(cast.officer, table)
    expect released.text_at("status") == "released"
    expect released.text_at("steward_signature.by") == id_of(cast.steward)
    expect collect(cast.ann, request).json_at("sheet") == census_sheet
  })
}

test "a rejection reopens the request, and the next table starts unsigned" with scenarios {
  with_cast(cast => {
    Case { request, table, .. } = cast.draft(by_year())
    expect sign_as_steward(cast.steward, table).status() == 200
    expect reject(cast.ann, table).status() == 403
    expect reject(cast.officer, table).text_at("status") == "rejected"

    reopened = cast.ann.get("/requests/{request}")
    expect reopened.text_at("status") == "open" and not reopened.contains("seniors")
    next = submit(cast.analyst, request, cast.dataset, by_year())
    expect next.text_at("status") == "awaiting_steward"
    expect reject(cast.steward, table).status() == 409
    expect cast.ann.get("/requests/{request}").text_at("status") == "in_review"
  })
}

test "only the requester collects a table, and only after both signatures" with scenarios {
  with_cast(cast => {
    Case { request, table, .. } = cast.draft(by_year())
    expect collect(cast.ann, request).text_at("error") == "not_released"
    expect sign_as_steward(cast.steward, table).status() == 200
    expect collect(cast.ann, request).text_at("error") == "not_released"
    expect sign_as_officer(cast.officer, table).status() == 200
    expect collect(cast.ann, request).json_at("sheet") == census_sheet
    expect collect(sign_up("bo"), request).status() == 404
    expect collect(cast.analyst, request).status() == 403
  })
}

test "the requester gets the table that was signed, and nothing of its review" with scenarios {
  with_cast(cast => {
    earlier = cast.draft(by_year_of(home_students)).release().table
    Case { request, table: first, .. } = cast.draft(by_year_of(juniors)).sign()
    expect reject(cast.officer, first).status() == 200
    _ = cast.answer(request, by_year()).release([earlier])

    collected = collect(cast.ann, request)
    expect collected.json_at("sheet") == census_sheet
    for secret in [earlier, "differs_by", "singled out", "singles out"] {
      expect not collected.contains(secret)
    }
  })
}

test "when a signature and a rejection race, the table is collected only if the signature won"
    with scenarios {
  with_cast(cast => {
    Case { request, table, .. } = cast.draft(by_year()).sign()
    statuses = simulate(only: [], () => tasks.map_index(2, i => {
      (if i == 0 {
        sign_as_officer(cast.officer, table)
      } else {
        reject(cast.steward, table)
      }).status()
    }))

    expect statuses.sorted() == [200, 409]
    expect collect(cast.ann, request).status() == statuses[0]
  })
}

// This runs many times, with a crash, a power loss, a full disk or a failed sync at each write.
test "whatever fails, a table is released whole or not at all, and is then compared"
    with scenarios {
  set_time_limit(120s)
  with_cast(cast => {
    Case { request, table, .. } = cast.draft(by_year()).sign()
    reply = simulate(() => sign_as_officer(cast.officer, table))

    is_released = collect(cast.ann, request).status() == 200
    if reply.end is :status(200) { expect is_released }
    status = cast.ann.get("/requests/{request}").text_at("status")
    expect status == if is_released { "released" } else { "in_review" }
    next = cast.draft(by_year_of(home_students)).review
    expect next.int_at("near_releases.size") == if is_released { 1 } else { 0 }
  })
}
