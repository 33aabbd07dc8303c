// Asking for a table, and declining to make one.
import json
import tasks
import server/scenarios { anonymous }
import /src/main { with_server }
import ./helpers/calls { ask, decline, hire, sign_up, submit }
import ./helpers/office { with_cast }
import ./helpers/reading { ids_in }
import ./helpers/samples { by_year }

test "a request needs an account and a question" with scenarios {
  with_server(() => {
    expect anonymous().post("/requests", `{"question":"How many?"}`).status() == 401
    expect sign_up("ann").post("/requests", `{"question":" "}`).status() == 400
  })
}

test "a question may have 4,000 bytes" with scenarios {
  with_server(() => {
    (ann, longest) = (sign_up("ann"), "é".repeat(2_000))
    for (question, status) in [(longest, 201), (longest + "a", 400)] {
      body = json.object().put("question", question).finish()
      expect ann.post("/requests", body).status() == status
    }
  })
}

test "a requester sees their own requests, and the office sees all" with scenarios {
  with_server(() => {
    (ann, bo, analyst) = (sign_up("ann"), sign_up("bo"), hire("al", "analyst"))
    (anns, bos) = (ask(ann), ask(bo))
    expect ids_in(ann.get("/requests")) == [anns]
    expect ann.get("/requests/{anns}").text_at("status") == "open"
    expect ann.get("/requests/{bos}").status() == 404
    expect ids_in(analyst.get("/requests")) == [anns, bos]
  })
}

test "an analyst can decline an open request, once" with scenarios {
  with_server(() => {
    (ann, analyst) = (sign_up("ann"), hire("al", "analyst"))
    (first, second) = (ask(ann), ask(ann))
    expect decline(ann, first).status() == 403
    expect decline(analyst, first).text_at("status") == "declined"
    expect decline(analyst, first).status() == 409
    for member in [ann, analyst] {
      expect ids_in(member.get("/requests?status=open")) == [second]
      expect ids_in(member.get("/requests?status=declined")) == [first]
    }
  })
}

test "a requester may have 100 requests open" with scenarios {
  with_server(() => {
    ann = sign_up("ann")
    ids = List.filled_by(100, _ => ask(ann))
    expect ann.post("/requests", `{"question":"One more"}`).status() == 409
    expect decline(hire("al", "analyst"), ids[0]).status() == 200
    expect ann.post("/requests", `{"question":"One more"}`).status() == 201
  })
}

test "when an answer and a refusal race, the request has a table only if the answer won"
    with scenarios {
  with_cast(cast => {
    (request, amy) = (ask(cast.ann), hire("amy", "analyst"))
    statuses = simulate(only: [], () => tasks.map_index(2, i => {
      if i == 0 {
        return submit(cast.analyst, request, cast.dataset, by_year()).status()
      }

      decline(amy, request).status()
    }))

    is_answered = statuses == [201, 409]
    expect is_answered or statuses == [409, 200]
    expect amy.get("/tables").int_at("items.size") == Int(is_answered)
    expect amy.get("/requests/{request}").text_at("status")
      == if is_answered { "in_review" } else { "declined" }
  })
}
