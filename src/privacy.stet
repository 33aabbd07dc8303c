// Proves that replies don't depend on what has to stay hidden. Nothing calls this code.
//
// A sheet doesn't hold its hidden counts, so one could only come from a dataset's records, or from
// a table's population or groups, which are its students' numbers.
import error
import ./datasets { DatasetView }
import ./exposure { Exposure }
import ./inquiries { InquiryView }
import ./paging { Listing }
import ./percentages { Basis }
import ./population { Population }
import ./replies { ReleasedTable, TableReview, TableSummary, released_table, review_of, summary_of }
import ./state { State }
import ./submission { Submission }
import ./tables
import ./tabulation { Built }

// Every GET route about datasets, requests or tables, with its inputs. Add a case for each new one.
pub type Get =
  | datasets(datasets.Wanted)
  | requests(inquiries.Wanted)
  | request(id: Text)
  | collection(id: Text, percent: Basis?)
  | tables(tables.Wanted)
  | table(id: Text)

type Outcome =
  | datasets(Listing<DatasetView>)
  | requests(Listing<InquiryView>)
  | request(InquiryView)
  | collection(ReleasedTable)
  | tables(Listing<TableSummary>)
  | table(TableReview)
  | refused(error.Error)

fn reply_to(state: State, member: Str, get: Get) -> Outcome {
  match get {
    :datasets(wanted) => :datasets(datasets.listing(state, member, wanted))
    :requests(wanted) => :requests(inquiries.listing(state, member, wanted))
    :request(id) => :request(inquiries.shown(state, member, id))
    :collection(id, percent) => :collection(inquiries.collected(state, member, id, percent))
    :tables(wanted) => :tables(tables.listing(state, member, wanted))
    :table(id) => :table(tables.shown(state, member, id))
  }
}

fn outcome_of(state: State, member: Str, get: Get) -> Outcome {
  reply_to(state, member, get) catch refusal { :refused(refusal) }
}

// Whatever the records are, each member gets the same reply or the same refusal.
pub fn records_change_no_reply(state: State, other: State, member: Str, get: Get) -> ProofOnly<Bool>
    fails nothing {
  claim result

  (first, second) = (outcome_of(state, member, get), outcome_of(other, member, get))
  proof_only(if state.differs_only_in_records(other) { identical(first, second) })
}

// Nor do the groups change any, apart from a table's review, which is covered below.
pub fn groups_change_no_reply(state: State, other: State, member: Str, get: Get) -> ProofOnly<Bool>
    fails nothing {
  claim result

  (first, second) = (outcome_of(state, member, get), outcome_of(other, member, get))
  proof_only(
    if state.differs_only_in_groups(other) {
      identical(first, second) or (first is :table(_) and second is :table(_))
    }
  )
}

// Asking for percentages changes no refusal, and nothing else in the reply.
pub fn percentages_change_nothing_else(
  state: State,
  member: Str,
  id: Str,
  basis: Basis,
) -> ProofOnly<Bool> fails nothing {
  claim result

  plain = outcome_of(state, member, :collection(id, none))
  asked = outcome_of(state, member, :collection(id, basis))
  proof_only(
    match asked {
      :collection(table) => plain is :collection(it)
        and it == ReleasedTable { ..table, percentages: none }
      else => identical(plain, asked)
    }
  )
}

fn with_population(submission: Submission, population: Population) -> Submission {
  Submission { ..submission, built: Frozen.of(Built { ..submission.built.value, population }) }
}

// A table's entry in a list and its collected copy tell nothing of its population.
pub proof fn population_stays_hidden(
  state: State,
  id: Str,
  table: Submission,
  other: Population,
  percent: Basis?,
) {
  claim summary_of(id, with_population(table, other)) == summary_of(id, table)
  claim if table.officer_signature is not none and state.datasets.has(table.dataset) {
    released_table(state, with_population(table, other), percent)
      == released_table(state, table, percent)
  }
}

// The collected copy doesn't say whether a table was protected, or against what.
pub proof fn protection_stays_hidden(
  state: State,
  table: Submission,
  exposures: List<Exposure>?,
  percent: Basis?,
) {
  require table.officer_signature is not none, state.datasets.has(table.dataset)

  spec other = Submission { ..table, built: Frozen.of(Built { ..table.built.value, exposures }) }
  claim released_table(state, other, percent) == released_table(state, table, percent)
}

// A table's population, and every table's groups, reach its review only through its near releases
// and its giveaways.
pub fn students_stay_out_of_review(
  state: State,
  other: State,
  id: Str,
  table: Submission,
  population: Population,
) -> ProofOnly<Bool> fails nothing {
  claim result

  first = review_of(state, id, table)
  second = review_of(other, id, with_population(table, population))
  proof_only(
    second
        == TableReview { ..first, near_releases: second.near_releases, giveaways: second.giveaways }
      and (table.is_pending() or (second.near_releases is none and second.giveaways is none))
  )
}
