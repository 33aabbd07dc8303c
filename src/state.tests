// These tests break each rule in `State.rules` on purpose. The routes never do, so nothing else
// would notice if a rule were weakened or removed.
import ./records { Student }
import ./submission { Clearance, Rejection, Signature }
import ./tabulation { Definition }

// Returns whether the rules let `user_id` make this edit.
fn is_allowed(before: State, user_id: Str, make_edit: fn(edit State)) -> Bool {
  var after = copy before, tx = saved_state.fake_tx(user_id, Moment.epoch())
  make_edit(edit after)
  saved_state.run_rules(before, after, edit tx)
  tx.broken_rule is none
}

fn inquiry_by(requester: Str) -> Inquiry {
  Inquiry { requester, question: "How many?", asked_at: Moment.epoch() }
}

test "a request is made in its requester's own name" {
  expect is_allowed(State {}, "ann", state => state.inquiries.insert("r", inquiry_by("ann")))
  expect not is_allowed(State {}, "bo", state => state.inquiries.insert("r", inquiry_by("ann")))
}

test "only an admin changes a role" {
  expect not is_allowed(State {}, "ann", state => state.roles.put("ann", :steward))
}

// Ann has made request "r". Al is an analyst, Pat is a privacy officer, Sue is the steward of
// dataset "d", and Sam is another steward.
fn office() -> State {
  var state = State {}
  for steward in ["sue", "sam"] { state.roles.put(steward, :steward) }
  state.roles.put("al", :analyst)
  state.roles.put("pat", :privacy_officer)
  state.inquiries.put("r", inquiry_by("ann"))
  state.datasets.put("d", Dataset { name: "Census", steward: "sue", attributes: ["major"] })
  state.records.put("d", Frozen.of(Records(["major"], [])))
  state
}

test "a dataset goes to a steward, and only an admin moves it" {
  dataset = Dataset { name: "Census", steward: "sam", attributes: ["major"] }
  expect is_allowed(office(), "sam", state => state.datasets.put("e", dataset))
  expect not is_allowed(office(), "sam", state => state.datasets.put("d", dataset))
  expect not is_allowed(office(), "ann", state => state.datasets.put("e", Dataset {
    ..dataset,
    steward: "ann",
  }))
}

test "records never change" {
  other = Frozen.of(Records(["year"], []))
  expect not is_allowed(office(), "sue", state => state.records.put("d", other))
  expect not is_allowed(office(), "sue", state => state.records.remove("d"))
}

// Al's answer to Ann, which counts this many students.
fn table_of(size: Int) -> Submission {
  students = List.filled_by(size, number => Student { number, values: ["Art"] })
  definition = Definition { rows: "major" }
  Submission {
    request: "r",
    requester: "ann",
    dataset: "d",
    definition,
    built: Frozen.of(tabulation.build(Records(["major"], students), definition)),
    analyst: "al",
    submitted_at: Moment.epoch(),
  }
}

fn may_save(before: State, user_id: Str, submission: Submission) -> Bool {
  is_allowed(before, user_id, state => state.tables.put("t", submission))
}

test "a table is an analyst's answer to an open request" {
  expect may_save(office(), "al", table_of(9))
  expect not may_save(office(), "sue", table_of(9))
  expect not may_save(office(), "sue", Submission { ..table_of(9), analyst: "sue" })
  expect not may_save(office(), "al", Submission { ..table_of(9), requester: "bo" })

  var declined = office()
  declined.inquiries.put("r", Inquiry { ..inquiry_by("ann"), status: :declined })
  expect not may_save(declined, "al", table_of(9))
}

fn office_with(submission: Submission) -> State {
  var state = office()
  state.tables.put("t", submission)
  state
}

fn signature_of(member: Str) -> Signature { Signature { by: member, at: Moment.epoch() } }

fn signed_by(steward: Str, submission: Submission) -> Submission {
  Submission { ..submission, steward_signature: signature_of(steward) }
}

test "a table can only be reviewed, and only while it's pending" {
  signed = signed_by("sue", table_of(9))
  rejected = Submission {
    ..signed,
    rejection: Rejection { by: "sue", at: Moment.epoch(), reason: "No" },
  }

  expect may_save(office_with(signed), "sue", rejected)
  expect not may_save(office_with(rejected), "sue", signed)
  expect not may_save(office_with(signed), "sue", signed_by("sue", table_of(10)))
  expect not may_save(office_with(signed), "sue", table_of(9))
  expect not is_allowed(office_with(signed), "sue", state => state.tables.remove("t"))
}

test "a steward signs for their own data, and not their own work" {
  unsigned = table_of(9)
  expect may_save(office_with(unsigned), "sue", signed_by("sue", unsigned))
  expect not may_save(office_with(unsigned), "sam", signed_by("sam", unsigned))
  expect not may_save(office_with(unsigned), "al", signed_by("sue", unsigned))
  for own in [
    Submission { ..unsigned, analyst: "sue" },
    Submission { ..unsigned, requester: "sue" },
  ] {
    expect not may_save(office_with(own), "sue", signed_by("sue", own))
  }
}

fn released_by(
  officer: Str,
  submission: Submission,
  accepted: [NearRelease] = [],
  reason: Prose? = none,
) -> Submission {
  Submission {
    ..submission,
    officer_signature: Clearance {
      by: officer,
      at: Moment.epoch(),
      accepted: copy accepted,
      reason,
    },
  }
}

test "a release takes an officer who has no other part in it" {
  signed = signed_by("sue", table_of(9))
  expect may_save(office_with(signed), "pat", released_by("pat", signed))
  expect not may_save(office_with(signed), "sam", released_by("sam", signed))
  expect not may_save(office_with(signed), "sam", released_by("pat", signed))
  for own in [
    Submission { ..signed, analyst: "pat" },
    Submission { ..signed, requester: "pat" },
    signed_by("pat", signed),
  ] {
    expect not may_save(office_with(own), "pat", released_by("pat", own))
  }
}

test "a release is never changed or forgotten" {
  signed = signed_by("sue", table_of(9))
  state = office_with(released_by("pat", signed))
  expect not may_save(state, "pat", signed)
  expect not is_allowed(state, "pat", it => it.tables.remove("t"))
}

test "the officer accepts every near release, with a reason" {
  signed = signed_by("sue", table_of(9))
  var state = office_with(signed)
  state.tables.put("earlier", released_by("pat", signed_by("sue", table_of(13))))
  near = NearRelease { table: "earlier", differs_by: 4 }
  expect may_save(state, "pat", released_by("pat", signed, [near], "It's safe"))
  expect not may_save(state, "pat", released_by("pat", signed, [near]))
  expect not may_save(state, "pat", released_by("pat", signed, [], "It's safe"))
}
