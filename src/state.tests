// These tests break each rule in `State.rules` on purpose. The routes never do, so nothing else
// would notice if a rule were weakened or removed.
import ./records { Student }
import ./submission { Clearance, Rejection, Signature }
import ./tabulation { Definition, Tabulated }

// Returns the first rule that `user_id` would break by this edit. The tests name it, since an edit
// that another rule refuses says nothing of theirs.
fn broken_by(before: State, user_id: Str, make_edit: fn(edit State)) -> Text? {
  rank = if user_id == "root" { admin_rank } else { 0 }
  var after = copy before, tx = saved_state.fake_tx(user_id, Moment.epoch(), rank)
  make_edit(edit after)
  saved_state.run_rules(before, after, edit tx)
  tx.broken_rule.map(rule => "{rule.text()}")
}

fn inquiry_by(requester: Str) -> Inquiry {
  Inquiry { requester, question: "How many?", asked_at: Moment.epoch() }
}

test "a request is made in its requester's own name" {
  rule = "a request is made in its requester's own name"
  expect broken_by(State {}, "ann", state => state.inquiries.insert("r", inquiry_by("ann"))) is none
  expect broken_by(State {}, "bo", state => state.inquiries.insert("r", inquiry_by("ann"))) == rule
}

test "only an admin changes a role" {
  rule = "only an admin changes a role"
  expect broken_by(State {}, "root", state => state.roles.put("ann", :steward)) is none
  expect broken_by(State {}, "ann", state => state.roles.put("ann", :steward)) == rule
}

// Ann has made request "r". Al is an analyst, Pat is a privacy officer, Sue is the steward of
// dataset "d", and Sam is another steward.
fn office() -> State {
  var state = State {}
  for steward in ["sue", "sam"] { state.roles.put(steward, :steward) }
  state.roles.put("al", :analyst)
  state.roles.put("pat", :privacy_officer)
  state.inquiries.put("r", inquiry_by("ann"))
  state.datasets.put("d", Dataset { name: "Census", steward: "sue", attributes: ["major"] })
  state.records.put("d", Frozen.of(Records(["major"], [])))
  state
}

test "a dataset goes to a steward, and only an admin moves it" {
  rule = "a dataset goes to a steward, and only an admin moves it"
  dataset = Dataset { name: "Census", steward: "sam", attributes: ["major"] }
  expect broken_by(office(), "sam", state => state.datasets.put("e", dataset)) is none
  expect broken_by(office(), "root", state => state.datasets.put("d", dataset)) is none
  expect broken_by(office(), "sam", state => state.datasets.put("d", dataset)) == rule
  expect broken_by(office(), "ann", state => state.datasets.put("e", Dataset {
    ..dataset,
    steward: "ann",
  })) == rule
}

test "a dataset is uploaded by its own steward" {
  rule = "a dataset is uploaded by its own steward"
  dataset = Dataset { name: "Census", steward: "sam", attributes: ["major"] }
  for member in ["ann", "sue", "root"] {
    expect broken_by(office(), member, state => state.datasets.put("e", dataset)) == rule
  }
}

test "a dataset is never removed, and only its steward changes" {
  rule = "a dataset is never removed, and only its steward changes"
  renamed = Dataset { name: "Survey", steward: "sue", attributes: ["major"] }
  expect broken_by(office(), "root", state => state.datasets.put("d", renamed)) == rule
  expect broken_by(office(), "root", state => state.datasets.remove("d")) == rule
}

test "a request is never removed, and only its status changes" {
  rule = "a request is never removed, and only its status changes"
  reworded = Inquiry { ..inquiry_by("ann"), question: "Who?" }
  expect broken_by(office(), "al", state => state.set_status("r", :declined)) is none
  expect broken_by(office(), "ann", state => state.inquiries.put("r", reworded)) == rule
  expect broken_by(office(), "bo", state => state.inquiries.put("r", inquiry_by("bo"))) == rule
  expect broken_by(office(), "ann", state => state.inquiries.remove("r")) == rule
}

// Ann has since become an analyst.
fn office_with_ann() -> State {
  var state = office()
  state.roles.put("ann", :analyst)
  state
}

test "a request is declined by an analyst who didn't ask it" {
  rule = "a request is declined by an analyst who didn't ask it"
  for member in ["ann", "bo", "sue", "pat"] {
    expect broken_by(office_with_ann(), member, state => state.set_status("r", :declined)) == rule
  }
}

test "records never change" {
  rule = "records never change"
  other = Frozen.of(Records(["year"], []))
  expect broken_by(office(), "sue", state => state.records.put("d", other)) == rule
  expect broken_by(office(), "sue", state => state.records.remove("d")) == rule
}

fn art_students(size: Int) -> Tabulated {
  students = List.filled_by(size, number => Student { number, values: ["Art"] })
  Tabulated(Frozen.of(Records(["major"], students)), Definition { rows: "major" })
}

// Al's answer to Ann, which counts this many students.
fn table_of(size: Int) -> Submission {
  table = art_students(size)
  Submission {
    request: "r",
    requester: "ann",
    dataset: "d",
    definition: table.definition,
    built: table.built,
    analyst: "al",
    submitted_at: Moment.epoch(),
  }
}

// Saves table "t", and gives its request the status that a route would.
fn State.save(edit self, submission: Submission) {
  @tables.put("t", submission)
  @groups.put("t", art_students(submission.built.population.size()).groups)
  @set_status("r", match submission.status() {
    :awaiting_steward | :awaiting_officer => :in_review
    :released => :released
    :rejected => :open
  })
}

fn broken_by_saving(before: State, user_id: Str, submission: Submission) -> Text? {
  broken_by(before, user_id, state => state.save(submission))
}

test "a table is an analyst's answer to an open request" {
  rule = "a table is an analyst's answer to an open request"
  expect broken_by_saving(office(), "al", table_of(9)) is none
  expect broken_by_saving(office(), "sue", table_of(9)) == rule
  expect broken_by_saving(office(), "sue", Submission { ..table_of(9), analyst: "sue" }) == rule
  expect broken_by_saving(office(), "al", Submission { ..table_of(9), requester: "bo" }) == rule
  expect broken_by_saving(office_with_ann(), "ann", Submission { ..table_of(9), analyst: "ann" })
    == rule

  var declined = office()
  declined.inquiries.put("r", Inquiry { ..inquiry_by("ann"), status: :declined })
  expect broken_by_saving(declined, "al", table_of(9)) == rule
}

fn office_with(submission: Submission) -> State {
  var state = office()
  state.save(submission)
  state
}

fn signature_of(member: Str) -> Signature { Signature { by: member, at: Moment.epoch() } }

fn signed_by(steward: Str, submission: Submission) -> Submission {
  Submission { ..submission, steward_signature: signature_of(steward) }
}

fn rejected_by(member: Str, submission: Submission) -> Submission {
  Submission { ..submission, rejection: Rejection { by: member, at: Moment.epoch(), reason: "No" } }
}

test "a table is rejected by one of its reviewers" {
  rule = "a table is rejected by one of its reviewers"
  state = office_with(table_of(9))
  for member in ["al", "sue", "pat"] {
    expect broken_by_saving(state, member, rejected_by(member, table_of(9))) is none
  }

  for member in ["ann", "sam"] {
    expect broken_by_saving(state, member, rejected_by(member, table_of(9))) == rule
  }

  expect broken_by_saving(state, "al", rejected_by("pat", table_of(9))) == rule
}

test "a table can only be reviewed, and only while it's pending" {
  rule = "a table can only be reviewed, and only while it's pending"
  signed = signed_by("sue", table_of(9))
  rejected = rejected_by("sue", signed)
  expect broken_by_saving(office_with(signed), "sue", rejected) is none
  expect broken_by_saving(office_with(rejected), "sue", signed) == rule
  expect broken_by_saving(office_with(signed), "sue", signed_by("sue", table_of(10))) == rule
  expect broken_by_saving(office_with(signed), "sue", table_of(9)) == rule
  expect broken_by(office_with(signed), "sue", state => state.tables.remove("t")) == rule
}

test "a steward signs for their own data, and not their own work" {
  rule = "a steward signs for their own data, and not their own work"
  unsigned = table_of(9)
  expect broken_by_saving(office_with(unsigned), "sue", signed_by("sue", unsigned)) is none
  expect broken_by_saving(office_with(unsigned), "sam", signed_by("sam", unsigned)) == rule
  expect broken_by_saving(office_with(unsigned), "al", signed_by("sue", unsigned)) == rule
  for own in [
    Submission { ..unsigned, analyst: "sue" },
    Submission { ..unsigned, requester: "sue" },
  ] {
    expect broken_by_saving(office_with(own), "sue", signed_by("sue", own)) == rule
  }
}

fn released_by(
  officer: Str,
  submission: Submission,
  accepted: [NearRelease] = [],
  reason: Prose? = none,
) -> Submission {
  Submission {
    ..submission,
    officer_signature: Clearance {
      by: officer,
      at: Moment.epoch(),
      accepted: copy accepted,
      reason,
    },
  }
}

test "a release takes an officer who has no other part in it" {
  rule = "a release takes an officer who has no other part in it"
  signed = signed_by("sue", table_of(9))
  expect broken_by_saving(office_with(signed), "pat", released_by("pat", signed)) is none
  expect broken_by_saving(office_with(signed), "sam", released_by("sam", signed)) == rule
  expect broken_by_saving(office_with(signed), "sam", released_by("pat", signed)) == rule
  for own in [
    Submission { ..signed, analyst: "pat" },
    Submission { ..signed, requester: "pat" },
    signed_by("pat", signed),
  ] {
    expect broken_by_saving(office_with(own), "pat", released_by("pat", own)) == rule
  }
}

test "a release is never changed or forgotten" {
  rule = "a table can only be reviewed, and only while it's pending"
  signed = signed_by("sue", table_of(9))
  state = office_with(released_by("pat", signed))
  expect broken_by_saving(state, "pat", signed) == rule
  expect broken_by(state, "pat", it => it.tables.remove("t")) == rule
}

test "the officer accepts every near release, with a reason" {
  rule = "the officer accepts every near release, with a reason"
  signed = signed_by("sue", table_of(9))
  var state = office_with(signed)
  earlier = Submission { ..table_of(13), request: "q" }
  state.inquiries.put("q", Inquiry { ..inquiry_by("ann"), status: :released })
  state.tables.put("earlier", released_by("pat", signed_by("sue", earlier)))
  near = NearRelease { table: "earlier", differs_by: 4 }
  expect broken_by_saving(state, "pat", released_by("pat", signed, [near], "It's safe")) is none
  expect broken_by_saving(state, "pat", released_by("pat", signed, [near])) == rule
  expect broken_by_saving(state, "pat", released_by("pat", signed, [], "It's safe")) == rule
}

test "a protected table isn't released once it's outdated" {
  rule = "a protected table isn't released once it's outdated"
  protected = art_students(9).protect_against(List.filled(4, Exposure.unexposed)).built
  signed = signed_by("sue", Submission { ..table_of(9), built: protected })
  near = NearRelease { table: "earlier", differs_by: 4 }
  for (size, broken) in [(13, some(rule)), (14, none), (9, none)] {
    var state = office_with(signed)
    earlier = Submission { ..table_of(size), request: "q" }
    state.inquiries.put("q", Inquiry { ..inquiry_by("ann"), status: :released })
    state.tables.put("earlier", released_by("pat", signed_by("sue", earlier)))
    state.groups.put("earlier", art_students(size).groups)
    expect broken_by_saving(state, "pat", released_by("pat", signed, [near], "It's safe")) == broken
  }
}

test "a released or declined request stays so" {
  rule = "a released or declined request stays so"
  var declined = office()
  declined.set_status("r", :declined)
  released = office_with(released_by("pat", signed_by("sue", table_of(9))))
  for before in [declined, released] {
    expect broken_by(before, "al", state => state.set_status("r", :open)) == rule
  }
}

const status_rule = "a request's status is that of its one table that isn't rejected"

test "a request's status doesn't move without its table" {
  for status in [InquiryStatus.in_review, :released] {
    expect broken_by(office(), "al", state => state.set_status("r", status)) == status_rule
  }

  for status in [InquiryStatus.open, :released, :declined] {
    expect broken_by(office_with(table_of(9)), "al", state => state.set_status("r", status))
      == status_rule
  }
}

test "a table doesn't move without its request's status" {
  signed = signed_by("sue", table_of(9))
  expect broken_by(office(), "al", state => state.tables.put("t", table_of(9))) == status_rule
  for next in [released_by("pat", signed), rejected_by("pat", signed)] {
    expect broken_by(office_with(signed), "pat", state => state.tables.put("t", next))
      == status_rule
  }
}

test "a request has one table in review at a time" {
  expect broken_by(office(), "al", state => {
    state.save(table_of(9))
    state.tables.put("second", table_of(9))
  }) == status_rule

  var reopened = office()
  reopened.tables.put("first", rejected_by("sue", table_of(9)))
  expect broken_by_saving(reopened, "al", table_of(9)) is none
}
