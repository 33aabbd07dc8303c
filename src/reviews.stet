// The routes by which a table is signed or rejected.
import json { Json }
import server/http { Request, Response, SignedIn }
import server/verbs { Verbs }
import ./access
import ./prose { Prose }
import ./replies { review_of }
import ./state { database }
import ./submission { Judgment, Rejection, Signature }

// A signature compares its table with every release, and other writes wait for it.
const signing_time = 1500ms

pub fn add_routes(edit router: http.Router<Text>) {
  router.with(http.Options { cpu: signing_time }, group => {
    group.write("POST /tables/:id/steward-signature", sign_as_steward)
  })

  router.with(http.Options { max_body: 4 << 20, cpu: signing_time }, group => {
    group.write("POST /tables/:id/officer-signature", sign_as_officer)
  })

  router.write("POST /tables/:id/rejection", reject)
}

fn sign_as_steward(caller: SignedIn<Text>, request: Request, id: Str) -> Response {
  database.write(request, caller, (state, tx) => {
    viewer = access.viewer_for(state, tx.user_id)
    var submission = access.submission_to_sign(state, viewer, id, :sign_as_steward)
    submission.sign_as_steward(Signature { by: tx.user_id, at: tx.now })
    state.tables.put(id, submission)
    http.json_of(200, review_of(state, id, submission))
  })
}

fn sign_as_officer(
  caller: SignedIn<Text>,
  request: Request,
  id: Str,
  judgment: Judgment,
) -> Response {
  database.write(request, caller, (state, tx) => {
    viewer = access.viewer_for(state, tx.user_id)
    var submission = access.submission_to_sign(state, viewer, id, :sign_as_officer)
    near = state.near_releases(id, submission.built.population)
    is_outdated = state.is_outdated(id, submission)
    signature = Signature { by: tx.user_id, at: tx.now }
    submission.sign_as_officer(signature, judgment, near, is_outdated)
    state.tables.put(id, submission)
    state.set_status(submission.request, :released)
    http.json_of(200, review_of(state, id, submission))
  })
}

data Objection is Json { reason: Prose }

// Anyone who may see a table may stop it, including an analyst who has found a mistake.
fn reject(caller: SignedIn<Text>, request: Request, id: Str, objection: Objection) -> Response {
  database.write(request, caller, (state, tx) => {
    var submission = access.submission(state, access.viewer_for(state, tx.user_id), id)
    submission.reject(Rejection { by: tx.user_id, at: tx.now, reason: objection.reason })
    state.tables.put(id, submission)
    state.set_status(submission.request, :open)
    http.json_of(200, review_of(state, id, submission))
  })
}
