// A table that an analyst has submitted in answer to a request, and how far its review has come.
import error
import json { Json }
import ./groups { Cell }
import ./prose { Prose }
import ./tabulation { Built, Definition }

pub data Signature is Json { by: Text, at: Moment }
pub data Rejection is Json { by: Text, at: Moment, reason: Prose }

// An earlier release whose population differs from a table's by too few students. If it's near only
// because two of their counts give something away, `cell` is the table's, and the difference is
// theirs.
pub data NearRelease is Json { table: Text, differs_by: Int, cell: Cell? = none }

// A privacy officer's signature, which releases the table.
pub data Clearance is Json { by: Text, at: Moment, accepted: List<NearRelease>, reason: Prose? }

// What an officer says as they sign: the ids of the near releases that they've weighed, and why the
// table may go out anyway.
pub data Judgment is Json { accepted: List<Text> = [], reason: Prose? = none }

// The table itself never changes. To correct it, an analyst submits another, which is signed anew.
pub data Submission {
  request: Text,
  requester: Text,
  dataset: Text,
  definition: Definition,
  built: Frozen<Built>,
  analyst: Text,
  submitted_at: Moment,
  steward_signature: Signature? = none,
  officer_signature: Clearance? = none,
  rejection: Rejection? = none,
} where officer_signature is none or (steward_signature is not none and rejection is none)

pub type TableStatus = awaiting_steward | awaiting_officer | released | rejected

pub fn Submission.status(self) -> TableStatus {
  if @rejection is not none { return :rejected }
  if @officer_signature is not none { return :released }
  if @steward_signature is none { :awaiting_steward } else { :awaiting_officer }
}

pub fn Submission.is_pending(self) -> Bool { @status() is :awaiting_steward | :awaiting_officer }

fn Submission.wrong_status(self) -> error.Error {
  error.conflict("the table's status is {@status()}", code: "wrong_status")
}

pub fn Submission.sign_as_steward(edit self, take signature: Signature) {
  if @status() is not :awaiting_steward { fail @wrong_status() }
  @steward_signature = signature
}

// `near` and `is_outdated` have to be worked out in the same change, since another table may just
// have been released.
pub fn Submission.sign_as_officer(
  edit self,
  signature: Signature,
  judgment: Judgment,
  near: [NearRelease],
  is_outdated: Bool,
) {
  // The officer has named each near release themselves.
  claim if succeeds { near.all(release => judgment.accepted.has(release.table)) }

  if @status() is not :awaiting_officer { fail @wrong_status() }
  if is_outdated {
    fail error.conflict(
      "a release has gone out since the table was protected, so reject it and submit it again",
      code: "protection_outdated",
    )
  }

  accepted = Set.of(judgment.accepted)
  if not near.all(release => accepted.has(release.table)) {
    fail error.conflict(
      "`accepted` has to list each of the table's near releases",
      code: "near_release",
    )
  }

  if not near.is_empty() and judgment.reason is none {
    fail error.bad_request("accepting a near release needs a reason", code: "needs_reason")
  }

  @officer_signature = Clearance {
    by: signature.by,
    at: signature.at,
    accepted: copy near,
    reason: judgment.reason,
  }
}

pub fn Submission.reject(edit self, take rejection: Rejection) {
  if not @is_pending() { fail @wrong_status() }
  @rejection = rejection
}
