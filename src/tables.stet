// The routes by which the office submits tables and looks at them.
import error
import json { Json }
import server/http { Created, Reply, Request, Response, SignedIn }
import server/rules
import server/verbs { Verbs }
import ./access { Viewer }
import ./paging { Listing, PageSize }
import ./records { Label, Records }
import ./replies { review_of, summary_of, TableReview, TableSummary }
import ./state { database, State }
import ./submission { Submission, TableStatus }
import ./tabulation { Definition, Filters, Tabulated, are_groups_of, is_table_of }

pub fn add_routes(edit router: http.Router<Text>) {
  router.with(http.Options { cpu: 10s }, group => group.write("POST /requests/:id/tables", submit))
  router.read("GET /tables", list)
  router.read("GET /tables/:id", show)
}

data NewTable is Json {
  dataset: Text,
  rows: Label,
  columns: Label?,
  filters: Filters = [],
  protect: Bool = false,
}

type Draft = built(Tabulated) | refused(error.Error)

fn draft_of(state: State, records: Frozen<Records>, new: NewTable) -> Draft {
  definition = Definition { rows: new.rows, columns: new.columns, filters: new.filters }
  table = Tabulated(records, definition) catch refusal { return :refused(refusal) }
  :built(if new.protect { ensure_protected(state, table) } else { table })
}

// Returns a table that's protected against this state's releases. That's the one that was given, if
// they tell just what they did when it was last protected.
fn ensure_protected(state: State, table: Tabulated) -> Tabulated {
  claim result.built.exposures is some(it) and state.are_exposures(none, result.groups.value, it)

  exposures = state.exposures(none, table.groups)
  if table.built.exposures == exposures { table } else { table.protect_against(exposures) }
}

fn submit(caller: SignedIn<Text>, request: Request, id: Str, new: NewTable) -> Response {
  // A dataset's records never change, so the table can be built before the write.
  saved = database.state()
  access.viewer_for(saved, caller.id).permit(:answer)
  records = saved.records_of(new.dataset)
    else fail error.bad_request("there's no such dataset", code: "unknown_dataset")

  draft = request.compute(() => draft_of(saved, records, new))
  database.write(request, caller, (state, tx) => {
    inquiry = access.inquiry_to_answer(state, access.viewer_for(state, tx.user_id), id)
    inquiry.check_open()

    // This refusal tells of the records, so it comes last, for a draft that would otherwise be
    // saved.
    table = match draft {
      // Another table may have been released meanwhile.
      :built(it) => if it.built.is_protected() { ensure_protected(state, it) } else { it }
      :refused(refusal) => fail refusal
    }

    check_same_records(state, new.dataset, table)
    table_id = tx.new_id()
    submission = Submission {
      request: id,
      requester: inquiry.requester,
      dataset: new.dataset,
      definition: table.definition,
      built: table.built,
      analyst: tx.user_id,
      submitted_at: tx.now,
    }

    state.tables.insert(table_id, submission)
    state.groups.insert(table_id, table.groups)
    state.set_status(id, :in_review)
    Created(review_of(state, table_id, submission)).respond()
  })
}

// The table was built before the write, so this checks that it's of the records that are stored.
fn check_same_records(state: State, dataset: Text, table: Tabulated) {
  claim state.records_of(dataset) is some(records)
    and is_table_of(table.built, records, table.definition)
    and are_groups_of(table.groups.value, table.built.sheet, records, table.definition)

  if state.records_of(dataset) != table.records { panic("a dataset's records never change") }
}

// An earlier version saved tables without their groups, and those have to be compared too.
pub fn add_missing_groups() {
  saved = database.state()
  for id in saved.tables.all().keys() {
    if saved.groups.has(id) { continue }
    table = saved.tables.get(id) else panic("it was just listed")
    records = saved.records_of(table.dataset) else panic("a dataset is never removed")
    groups = Frozen.of(tabulation.rebuild_groups(table.built.sheet, records, table.definition))
    database.change(rules.no_caller(), (state, _) => state.groups.insert(id, groups))
  }
}

pub data Wanted is http.Query {
  request: Text?,
  status: TableStatus?,
  from: Text = "",
  limit: PageSize = 50,
}

fn list(caller: SignedIn<Text>, request: Request, wanted: Wanted) -> Listing<TableSummary> {
  database.read(request, state => listing(state, caller.id, wanted))
}

pub fn listing(state: State, member: Str, wanted: Wanted) -> Listing<TableSummary> {
  viewer = access.viewer_for(state, member)
  viewer.permit(:see_office_work)
  page = if wanted.request is some(request_id) {
    rows = state.tables.all_with_key(it => it.request, request_id)
    rows.page(wanted.from, wanted.limit, (id, it) => listed(state, viewer, wanted, id, it))
  } else if wanted.status is some(status) {
    rows = state.tables.all_with_key(it => it.status, status.name)
    rows.page(wanted.from, wanted.limit, (id, it) => listed(state, viewer, wanted, id, it))
  } else {
    state.tables.all()
      .page(wanted.from, wanted.limit, (id, it) => listed(state, viewer, wanted, id, it))
  }

  Listing { items: page.items, next: page.next }
}

fn listed(
  state: State,
  viewer: Viewer,
  wanted: Wanted,
  id: Str,
  submission: Submission,
) -> TableSummary? {
  if wanted.status is some(status) and submission.status() != status { return none }
  if access.may_review(state, viewer, submission) { summary_of(id, submission) } else { none }
}

fn show(caller: SignedIn<Text>, request: Request, id: Str) -> TableReview {
  database.read(request, state => shown(state, caller.id, id))
}

pub fn shown(state: State, member: Str, id: Str) -> TableReview {
  review_of(state, id, access.submission(state, access.viewer_for(state, member), id))
}
