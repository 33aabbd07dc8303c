// A staffed office, and the steps by which it takes a table through review. Each step has to
// succeed, so a test of a refusal makes the call itself.
import json
import server/scenarios { Reply, TestClient }
import /src/main { with_server }
import /src/records { Label }
import ./calls {
  accepting, ask, collect, hire, sign_as_officer, sign_as_steward, sign_up, submit, upload,
}
import ./reading { percentage_sheet_in }
import ./samples { census, dataset_of, dataset_of_majors, students_in }

// A requester, a member in each of the office's roles, and the id of the steward's dataset.
pub data Cast {
  ann: TestClient,
  analyst: TestClient,
  steward: TestClient,
  officer: TestClient,
  dataset: Text,
}

pub fn hire_cast() -> Cast {
  steward = hire("sue", "steward")
  Cast {
    ann: sign_up("ann"),
    analyst: hire("al", "analyst"),
    steward,
    officer: hire("pat", "privacy_officer"),
    dataset: upload(steward, census()).text_at("id"),
  }
}

pub fn with_cast(scene: fn(Cast)) { with_server(() => scene(hire_cast())) }

// The same cast, with another dataset.
pub fn Cast.with_dataset(self, dataset: Str) -> Cast {
  Cast { ..self, dataset: upload(@steward, dataset).text_at("id") }
}

pub fn Cast.with_majors(self, majors: [(Label, Int, Int)]) -> Cast {
  @with_dataset(dataset_of_majors(majors))
}

// The same cast, with a dataset of 150 students by major, less the last of Art's and of Nursing's.
pub fn Cast.in_term(self, left_art: Int, left_nursing: Int) -> Cast {
  art = students_in([(["Art"], 20 - left_art)])
  others = students_in([(["Law"], 30), (["Math"], 40), (["Nursing"], 60 - left_nursing)], 100)
  @with_dataset(dataset_of(["major"], art + others))
}

// A request of Ann's, its table, and the review that the analyst got on submitting that.
pub data Case { cast: Cast, request: Text, table: Text, review: Reply }

// Submits a table for a new request.
pub fn Cast.draft(self, take body: json.Writer) -> Case { @answer(ask(@ann), body) }

pub fn Cast.answer(self, request: Str, take body: json.Writer) -> Case {
  review = submit(@analyst, request, @dataset, body)
  expect review.status() == 201
  Case { cast: self, request, table: review.text_at("id"), review }
}

// Has the steward sign a draft, which then awaits the officer.
pub fn Case.sign(self) -> Case {
  expect sign_as_steward(@cast.steward, @table).status() == 200
  self
}

// Has both sign a draft.
pub fn Case.release(self, accepted: [Text] = []) -> Case {
  signed = sign_as_officer(@cast.officer, @sign().table, accepting(accepted))
  expect signed.text_at("status") == "released"
  self
}

// The percentages that Ann collects.
pub fn Cast.percentages(self, request: Str, percent: Str) -> Text {
  percentage_sheet_in(collect(@ann, request, percent)).picture()
}
