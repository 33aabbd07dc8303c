// A table that an analyst has submitted in answer to a request, and how far its review has come.
import error
import json { Json }
import ./prose { Prose }
import ./tabulation { Built, Definition }

pub data Signature is Json { by: Text, at: Moment }
pub data Rejection is Json { by: Text, at: Moment, reason: Prose }

// The table itself never changes. To correct it, an analyst submits another, which is signed anew.
pub data Submission {
  request: Text,
  requester: Text,
  dataset: Text,
  definition: Definition,
  built: Frozen<Built>,
  analyst: Text,
  submitted_at: Moment,
  steward_signature: Signature? = none,
  rejection: Rejection? = none,
}

pub type TableStatus = awaiting_steward | awaiting_officer | rejected

pub fn Submission.status(self) -> TableStatus {
  if @rejection is not none { return :rejected }
  if @steward_signature is none { :awaiting_steward } else { :awaiting_officer }
}

pub fn Submission.is_pending(self) -> Bool { @status() is :awaiting_steward | :awaiting_officer }

fn Submission.wrong_status(self) -> error.Error {
  error.conflict("the table's status is {@status()}", code: "wrong_status")
}

pub fn Submission.sign_as_steward(edit self, take signature: Signature) {
  if @status() is not :awaiting_steward { fail @wrong_status() }
  @steward_signature = signature
}

pub fn Submission.reject(edit self, take rejection: Rejection) {
  if not @is_pending() { fail @wrong_status() }
  @rejection = rejection
}
