// Proves that replies don't depend on what has to stay hidden. Nothing calls this code.
//
// A hidden count isn't stored, so it could only come from a dataset's records, or from a table's
// population, which is its students' numbers.
import error
import ./datasets { DatasetView }
import ./inquiries { InquiryView }
import ./paging { Listing }
import ./population { Population }
import ./replies { ReleasedTable, TableReview, TableSummary, released_table, review_of, summary_of }
import ./state { State }
import ./submission { Submission }
import ./tables
import ./tabulation { Built }

// Every GET route about datasets, requests or tables, with its inputs. Add a case for each new one.
pub type Get =
  | datasets(datasets.Wanted)
  | requests(inquiries.Wanted)
  | request(id: Text)
  | collection(id: Text)
  | tables(tables.Wanted)
  | table(id: Text)

type Outcome =
  | datasets(Listing<DatasetView>)
  | requests(Listing<InquiryView>)
  | request(InquiryView)
  | collection(ReleasedTable)
  | tables(Listing<TableSummary>)
  | table(TableReview)
  | refused(error.Error)

fn reply_to(state: State, member: Str, get: Get) -> Outcome {
  match get {
    :datasets(wanted) => :datasets(datasets.listing(state, member, wanted))
    :requests(wanted) => :requests(inquiries.listing(state, member, wanted))
    :request(id) => :request(inquiries.shown(state, member, id))
    :collection(id) => :collection(inquiries.collected(state, member, id))
    :tables(wanted) => :tables(tables.listing(state, member, wanted))
    :table(id) => :table(tables.shown(state, member, id))
  }
}

fn outcome_of(state: State, member: Str, get: Get) -> Outcome {
  reply_to(state, member, get) catch refusal { :refused(refusal) }
}

// Whatever the records are, each member gets the same reply or the same refusal.
pub fn records_change_no_reply(state: State, other: State, member: Str, get: Get) -> ProofOnly<Bool>
    fails nothing {
  claim result

  (first, second) = (outcome_of(state, member, get), outcome_of(other, member, get))
  proof_only(if state.differs_only_in_records(other) { identical(first, second) })
}

fn with_population(submission: Submission, population: Population) -> Submission {
  Submission { ..submission, built: Frozen.of(Built { ..submission.built.value, population }) }
}

// All that's sent of a table's population is the list of its near releases, while it's pending.
pub proof fn population_stays_hidden(state: State, id: Str, table: Submission, other: Population) {
  claim summary_of(id, with_population(table, other)) == summary_of(id, table)
  claim if table.officer_signature is not none and state.datasets.has(table.dataset) {
    released_table(state, with_population(table, other)) == released_table(state, table)
  }

  claim if not table.is_pending()
      or state.near_releases(id, other) == state.near_releases(id, table.built.population) {
    review_of(state, id, with_population(table, other)) == review_of(state, id, table)
  }
}
