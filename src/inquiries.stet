// The routes for requests for statistics. The code calls one an inquiry, since a Request is HTTP's.
import json { Json }
import server/http { Created, Reply, Request, Response, SignedIn }
import server/verbs { Verbs }
import ./access
import ./state { database, Inquiry, Prose }

pub fn add_routes(edit router: http.Router<Text>) { router.write("POST /requests", ask) }

data InquiryView is Json { id: Text, question: Text, asked_at: Moment }

fn view(id: Str, inquiry: Inquiry) -> InquiryView {
  InquiryView { id, question: inquiry.question, asked_at: inquiry.asked_at }
}

data NewInquiry is Json { question: Prose }

fn ask(caller: SignedIn<Text>, request: Request, new: NewInquiry) -> Response {
  database.write(request, caller, (state, tx) => {
    access.viewer_for(state, tx.user_id).permit(:ask)
    id = tx.new_id()
    inquiry = Inquiry { requester: tx.user_id, question: new.question, asked_at: tx.now }
    state.inquiries.insert(id, inquiry)
    Created(view(id, inquiry)).respond()
  })
}
