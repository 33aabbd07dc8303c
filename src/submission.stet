// A table that an analyst has submitted in answer to a request.
import ./tabulation { Built, Definition }

// The table itself never changes. To correct it, an analyst submits another, which is signed anew.
pub data Submission {
  request: Text,
  requester: Text,
  dataset: Text,
  definition: Definition,
  built: Frozen<Built>,
  analyst: Text,
  submitted_at: Moment,
}
