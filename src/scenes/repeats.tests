// Writes that are repeated under one idempotency key.
import server/scenarios { kill, start }
import /src/main { with_server }
import ./helpers/calls {
  ask, hand_over, hire, log_in, reject, set_role, sign_as_steward, sign_up, submit, upload,
}
import ./helpers/office { with_cast }
import ./helpers/samples { by_year, census, census_sheet }

test "a request is saved once for each idempotency key, even across a crash" with scenarios {
  with_server(() => {
    ann = sign_up("ann").with_header("idempotency-key", "k")
    id = ask(ann)
    kill()
    start([])
    expect ask(ann) == id
  })
}

test "a repeated submission gets its first reply, though its request is no longer open"
    with scenarios {
  with_cast(cast => {
    (request, analyst) = (ask(cast.ann), cast.analyst.with_header("idempotency-key", "k"))
    id = submit(analyst, request, cast.dataset, by_year()).text_at("id")
    expect submit(analyst, request, cast.dataset, by_year()).text_at("id") == id
  })
}

test "a steward who has lost a table can't see it by repeating a write" with scenarios {
  with_cast(cast => {
    table = cast.draft(by_year()).table
    (steward, is_signing) = (cast.steward.with_header("idempotency-key", "k"), each(true, false))
    first = if is_signing { sign_as_steward(steward, table) } else { reject(steward, table) }
    expect first.json_at("sheet") == census_sheet

    if each(true, false) {
      expect hand_over(log_in("root"), cast.dataset, to: hire("sam", "steward")).status() == 200
    } else {
      set_role(cast.steward, "requester")
    }

    repeat = if is_signing { sign_as_steward(steward, table) } else { reject(steward, table) }
    expect repeat.status() == 409 and repeat.text_at("error") == "already_done"
  })
}

test "a repeated submission or upload is refused for its role, if that has been lost"
    with scenarios {
  with_cast(cast => {
    (request, is_demoted) = (ask(cast.ann), each(true, false))
    analyst = cast.analyst.with_header("idempotency-key", "k")
    steward = cast.steward.with_header("idempotency-key", "k")
    expect submit(analyst, request, cast.dataset, by_year()).status() == 201
    expect upload(steward, census()).status() == 201
    set_role(cast.analyst, if is_demoted { "requester" } else { "analyst" })
    set_role(cast.steward, if is_demoted { "requester" } else { "steward" })

    for repeat in [submit(analyst, request, cast.dataset, by_year()), upload(steward, census())] {
      expect "{repeat.status()} {repeat.text_at("error")}"
        == if is_demoted { "403 wrong_role" } else { "409 already_done" }
    }
  })
}
