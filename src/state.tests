// These tests break each rule in `State.rules` on purpose. The routes never do, so nothing else
// would notice if a rule were weakened or removed.

// Returns whether the rules let `user_id` make this edit.
fn is_allowed(before: State, user_id: Str, make_edit: fn(edit State)) -> Bool {
  var after = copy before, tx = saved_state.fake_tx(user_id, Moment.epoch())
  make_edit(edit after)
  saved_state.run_rules(before, after, edit tx)
  tx.broken_rule is none
}

fn inquiry_by(requester: Str) -> Inquiry {
  Inquiry { requester, question: "How many?", asked_at: Moment.epoch() }
}

test "a request is made in its requester's own name" {
  expect is_allowed(State {}, "ann", state => state.inquiries.insert("r", inquiry_by("ann")))
  expect not is_allowed(State {}, "bo", state => state.inquiries.insert("r", inquiry_by("ann")))
}

test "only an admin changes a role" {
  expect not is_allowed(State {}, "ann", state => state.roles.put("ann", :steward))
}

// Sue is the steward of dataset "d", and Sam is another steward.
fn office() -> State {
  var state = State {}
  for steward in ["sue", "sam"] { state.roles.put(steward, :steward) }
  state.datasets.put("d", Dataset { name: "Census", steward: "sue", attributes: ["major"] })
  state.records.put("d", Frozen.of(Records(["major"], [])))
  state
}

test "a dataset goes to a steward, and only an admin moves it" {
  dataset = Dataset { name: "Census", steward: "sam", attributes: ["major"] }
  expect is_allowed(office(), "sam", state => state.datasets.put("e", dataset))
  expect not is_allowed(office(), "sam", state => state.datasets.put("d", dataset))
  expect not is_allowed(office(), "ann", state => state.datasets.put("e", Dataset {
    ..dataset,
    steward: "ann",
  }))
}

test "records never change" {
  other = Frozen.of(Records(["year"], []))
  expect not is_allowed(office(), "sue", state => state.records.put("d", other))
  expect not is_allowed(office(), "sue", state => state.records.remove("d"))
}
