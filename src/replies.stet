// How tables are sent.
import json { Json }
import ./groups { Cell }
import ./percentages { Basis, Percentage, are_percentages_of, percentages_of }
import ./state { State }
import ./submission { Clearance, NearRelease, Rejection, Signature, Submission, TableStatus }
import ./suppression { Sheet }
import ./tabulation { Definition }

// These hold a sheet's counts or its percentages. A hidden one is null.
data RowView<T> { label: Text, counts: List<T?>, total: T? }
RowView<T: Json> is Json { writes_null = true }

data SheetView<T> {
  columns: List<Text>,
  rows: List<RowView<T>>,
  column_totals: List<T?>,
  total: T?,
}

SheetView<T: Json> is Json { writes_null = true }

// Each of `cells` goes out in its own place, under the sheet's labels.
spec fn SheetView.shows(self, sheet: Sheet, cells: [[T?]]) -> Bool {
  @columns == sheet.columns
    and @rows.size == sheet.rows.size
    and (every r, row in @rows {
      row.label == sheet.rows[r] and row.counts + [row.total] == cells[r]
    })
    and @column_totals + [@total] == cells[sheet.rows.size]
}

spec fn shows_percentages(view: SheetView<Percentage>, sheet: Sheet, basis: Basis) -> Bool {
  any cells: List<List<Percentage?>> {
    are_percentages_of(cells, sheet, basis) and view.shows(sheet, cells)
  }
}

fn laid_out<T: Plain>(sheet: Sheet, cells: [List<T?>]) -> SheetView<T> {
  (height, width) = (sheet.rows.size, sheet.columns.size)
  SheetView {
    columns: sheet.columns,
    rows: List.filled_by(height, r => RowView {
      label: sheet.rows[r],
      counts: copy cells[r][..width],
      total: cells[r][width],
    }),
    column_totals: copy cells[height][..width],
    total: cells[height][width],
  }
}

fn sheet_view(sheet: Sheet) -> SheetView<Int> {
  claim result.shows(sheet, sheet.cells)

  laid_out(sheet, sheet.cells)
}

fn percentages_view(sheet: Sheet, basis: Basis) -> SheetView<Percentage> {
  claim shows_percentages(result, sheet, basis)

  laid_out(sheet, percentages_of(sheet, basis))
}

// What the office sees. Even they aren't shown the hidden counts.
pub data TableReview is Json {
  id: Text,
  request: Text,
  dataset: Text,
  definition: Definition,
  protect: Bool,
  analyst: Text,
  submitted_at: Moment,
  status: TableStatus,
  steward_signature: Signature?,
  officer_signature: Clearance?,
  rejection: Rejection?,
  near_releases: List<NearRelease>?,  // as of now, while the table is pending
  giveaways: List<Cell>?,             // likewise
  sheet: SheetView<Int>,
}

pub fn review_of(state: State, id: Str, submission: Submission) -> TableReview {
  // The signers are shown the table that the requester will get.
  claim result.id == id and result.definition == submission.definition
  claim result.sheet.shows(submission.built.sheet, submission.built.sheet.cells)

  TableReview {
    id,
    request: submission.request,
    dataset: submission.dataset,
    definition: submission.definition,
    protect: submission.built.is_protected(),
    analyst: submission.analyst,
    submitted_at: submission.submitted_at,
    status: submission.status(),
    steward_signature: submission.steward_signature,
    officer_signature: submission.officer_signature,
    rejection: submission.rejection,
    near_releases: if submission.is_pending() {
      state.near_releases(id, submission.built.population)
    } else {
      none
    },
    giveaways: if submission.is_pending() { state.giveaways(id) } else { none },
    sheet: sheet_view(submission.built.sheet),
  }
}

pub data TableSummary is Json { id: Text, request: Text, dataset: Text, status: TableStatus }

pub fn summary_of(id: Str, submission: Submission) -> TableSummary {
  TableSummary {
    id,
    request: submission.request,
    dataset: submission.dataset,
    status: submission.status(),
  }
}

// What the requester gets. It leaves out the review, whose reasons and differences are about small
// groups of students.
pub data ReleasedTable is Json {
  dataset: Text,
  definition: Definition,
  released_at: Moment,
  sheet: SheetView<Int>,
  percentages: SheetView<Percentage>?,  // if they were asked for
}

pub spec fn ReleasedTable.is_copy_of(self, state: State, submission: Submission) -> Bool {
  @sheet.shows(submission.built.sheet, submission.built.sheet.cells)
    and @definition == submission.definition
    and submission.officer_signature?.at == @released_at
    and state.datasets.row(submission.dataset) is some(dataset)
    and dataset.name == @dataset
}

pub spec fn ReleasedTable.has_percentages(self, sheet: Sheet, percent: Basis?) -> Bool {
  basis = percent else return @percentages is none
  @percentages is some(view) and shows_percentages(view, sheet, basis)
}

// The JSON loses nothing of a sheet, so a hidden count stays apart from a zero.
pub proof fn sheet_reads_back(sheet: Sheet) {
  claim json.try_decode<SheetView<Int>>(json.encode(sheet_view(sheet))) == sheet_view(sheet)
}

pub proof fn percentages_read_back(table: ReleasedTable) {
  claim if table.percentages is some(view) {
    json.try_decode<SheetView<Percentage>>(json.encode(view)) == view
  }
}

pub fn released_table(state: State, submission: Submission, percent: Basis?) -> ReleasedTable {
  proved require submission.officer_signature is not none
  claim result.is_copy_of(state, submission)
  claim result.has_percentages(submission.built.sheet, percent)

  dataset = state.datasets.get(submission.dataset) else panic("a dataset is never removed")
  signature = submission.officer_signature else panic("the table has been released")
  ReleasedTable {
    dataset: dataset.name,
    definition: submission.definition,
    released_at: signature.at,
    sheet: sheet_view(submission.built.sheet),
    percentages: percent.map(basis => percentages_view(submission.built.sheet, basis)),
  }
}
