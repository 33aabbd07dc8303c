// The routes for requests for statistics. The code calls one an inquiry, since a Request is HTTP's.
import json { Json }
import server/http { Created, Reply, Request, Response, SignedIn }
import server/verbs { Verbs }
import ./access
import ./paging { Listing, PageSize }
import ./percentages { Basis }
import ./prose { Prose }
import ./replies { ReleasedTable }
import ./state { database, Inquiry, InquiryStatus, State }

pub fn add_routes(edit router: http.Router<Text>) {
  router.write("POST /requests", ask)
  router.read("GET /requests", list)
  router.read("GET /requests/:id", show)
  router.read("GET /requests/:id/table", collect)
  router.write("POST /requests/:id/decline", decline)
}

// A requester sees this, so it says nothing of the tables that were tried.
pub data InquiryView is Json {
  id: Text,
  requester: Text,
  question: Text,
  asked_at: Moment,
  status: InquiryStatus,
}

fn view(id: Str, inquiry: Inquiry) -> InquiryView {
  Inquiry { requester, question, asked_at, status } = inquiry
  InquiryView { id, requester, question, asked_at, status }
}

data NewInquiry is Json { question: Prose }

fn ask(caller: SignedIn<Text>, request: Request, new: NewInquiry) -> Response {
  database.write(request, caller, (state, tx) => {
    access.viewer_for(state, tx.user_id).permit(:ask)
    id = tx.new_id()
    inquiry = Inquiry { requester: tx.user_id, question: new.question, asked_at: tx.now }
    state.inquiries.insert(id, inquiry)
    Created(view(id, inquiry)).respond()
  })
}

pub data Wanted is http.Query { status: InquiryStatus?, from: Text = "", limit: PageSize = 50 }

fn list(caller: SignedIn<Text>, request: Request, wanted: Wanted) -> Listing<InquiryView> {
  database.read(request, state => listing(state, caller.id, wanted))
}

pub fn listing(state: State, member: Str, wanted: Wanted) -> Listing<InquiryView> {
  viewer = access.viewer_for(state, member)
  page = if not viewer.may(:see_office_work) {
    rows = state.inquiries.all_with_key(it => it.requester, viewer.id)
    rows.page(wanted.from, wanted.limit, (id, inquiry) => {
      if wanted.status is some(status) and inquiry.status != status { return none }
      view(id, inquiry)
    })
  } else if wanted.status is some(status) {
    rows = state.inquiries.all_with_key(it => it.status, status.name)
    rows.page(wanted.from, wanted.limit, (id, inquiry) => view(id, inquiry))
  } else {
    state.inquiries.all().page(wanted.from, wanted.limit, (id, inquiry) => view(id, inquiry))
  }

  Listing { items: page.items, next: page.next }
}

fn show(caller: SignedIn<Text>, id: Str) -> InquiryView { shown(database.state(), caller.id, id) }

pub fn shown(state: State, member: Str, id: Str) -> InquiryView {
  view(id, access.inquiry(state, access.viewer_for(state, member), id))
}

data Extras { percent: Basis? }
Extras is http.Query { null_is_none = false }  // so that an empty `percent` is refused too

fn collect(caller: SignedIn<Text>, request: Request, id: Str, extras: Extras) -> ReleasedTable {
  claim if succeeds {
    any collected(_, member, asked, percent) returned table {
      member == caller.id and asked == id and percent == extras.percent and table == result
    }
  }

  database.read(request, state => collected(state, caller.id, id, extras.percent))
}

pub fn collected(state: State, member: Str, request: Str, percent: Basis?) -> ReleasedTable {
  // What's collected is the stored table that both signed, for this member's request.
  claim if succeeds {
    any id: Text {
      state.tables.row(id) is some(table)
        and table.request == request
        and table.requester == member
        and table.steward_signature is not none
        and table.officer_signature is not none
        and result.is_copy_of(state, table)
        and result.has_percentages(table.built.sheet, percent)
    }
  }

  // There's a table to collect just when the request's status says so.
  claim if state.is_consistent() {
    succeeds
      == (state.inquiries.row(request) is some(it)
        and it.requester == member
        and it.status is :released)
  }

  release = access.release(state, access.viewer_for(state, member), request)
  replies.released_table(state, release, percent)
}

fn decline(caller: SignedIn<Text>, request: Request, id: Str) -> Response {
  database.write(request, caller, (state, tx) => {
    var inquiry = access.inquiry_to_answer(state, access.viewer_for(state, tx.user_id), id)
    inquiry.check_open()
    inquiry.status = :declined
    state.inquiries.put(id, inquiry)
    http.json_of(200, view(id, inquiry))
  })
}
