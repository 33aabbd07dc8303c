// Follows two requests in a plain model. The proofs say what's never saved, so this also checks
// that all valid work is accepted.
import server/scenarios { kill, start }
import /src/submission { TableStatus }
import /src/tabulation { Filter }
import ./helpers/calls {
  accepting, ask, collect, decline, reject, sign_as_officer, sign_as_steward, submit,
}
import ./helpers/office { Cast, with_cast }
import ./helpers/reading { ids_in }
import ./helpers/samples { by_year_of, home_students, juniors, math_juniors }

type Which = Int where 0 <= it <= 1
type Cohort = all | home | junior | math_junior
type Review = steward_signs | officer_signs | officer_accepts | rejects

// `advance` takes a request's next step, which lets a short run reach a release. The others try any
// step on any table, in or out of turn.
type Step =
  | advance(Which, Cohort)
  | submit(Which, Cohort)
  | review(u8, Review)
  | decline(Which)
  | crash

type Steps = List<Step> where it.size <= 24

data ModelTable { id: Text, request: Which, cohort: Cohort, sheet: Text, status: TableStatus }
data Model { requests: List<Text>, declined: Set<Which> = Set(), tables: List<ModelTable> = [] }

fn Model.standing(self, request: Which) -> Int? {
  @tables.find_where(it => it.request == request and it.status is not :rejected)
}

fn Model.status(self, request: Which) -> Str {
  at = @standing(request) else return if @declined.has(request) { "declined" } else { "open" }
  if @tables[at].status is :released { "released" } else { "in_review" }
}

fn Model.submit(edit self, cast: Cast, request: Which, cohort: Cohort) {
  filters = match cohort {
    :all => List<Filter>()
    :home => home_students
    :junior => juniors
    :math_junior => math_juniors
  }

  reply = submit(cast.analyst, @requests[request], cast.dataset, by_year_of(filters))
  expect reply.status() == if @status(request) == "open" { 201 } else { 409 }
  if reply.status() != 201 { return }
  (id, sheet) = (reply.text_at("id"), reply.json_at("sheet"))
  @tables.push(ModelTable { id, request, cohort, sheet, status: :awaiting_steward })
}

fn Model.review(edit self, cast: Cast, at: Int, review: Review) {
  ModelTable { id, cohort, status, .. } = @tables[at]

  // All the students and the home students differ by two, and the juniors' table shows what theirs
  // hide.
  near = @tables
    .filter(
      it => it.status is :released and (it.cohort is :math_junior) == (cohort is :math_junior)
    )
    .map(it => it.id)

  next: TableStatus? = match (review, status) {
    (:steward_signs, :awaiting_steward) => :awaiting_officer
    (:officer_signs, :awaiting_officer) if near.is_empty() => :released
    (:officer_accepts, :awaiting_officer) => :released
    (:rejects, :awaiting_steward | :awaiting_officer) => :rejected
    else => none
  }

  reply = match review {
    :steward_signs => sign_as_steward(cast.steward, id)
    :officer_signs => sign_as_officer(cast.officer, id, accepting([]))
    :officer_accepts => sign_as_officer(cast.officer, id, accepting(near))
    :rejects => reject(cast.analyst, id)
  }

  expect reply.status() == if next is none { 409 } else { 200 }
  @tables[at].status = next else status
}

fn Model.apply(edit self, cast: Cast, step: Step) {
  match step {
    :advance(request, cohort) => {
      at = @standing(request) else return @submit(cast, request, cohort)
      is_signed = @tables[at].status is not :awaiting_steward
      @review(cast, at, if is_signed { :officer_accepts } else { :steward_signs })
    }
    :submit(request, cohort) => @submit(cast, request, cohort)
    :review(pick, review) => if not @tables.is_empty() {
      @review(cast, Int(pick) % @tables.size, review)
    }
    :decline(request) => {
      is_open = @status(request) == "open"
      reply = decline(cast.analyst, @requests[request])
      expect reply.status() == if is_open { 200 } else { 409 }
      if is_open { @declined.add(request) }
    }
    :crash => {
      kill()
      start([])
    }
  }
}

fn Model.compare(self, cast: Cast) {
  for which, request in @requests {
    expect cast.ann.get("/requests/{request}").text_at("status") == @status(which)
    collected = collect(cast.ann, request)
    if @standing(which) is some(at) and @tables[at].status is :released {
      expect collected.json_at("sheet") == @tables[at].sheet
    } else {
      expect collected.text_at("error") == "not_released"
    }
  }

  for status in TableStatus.all {
    expect ids_in(cast.officer.get("/tables?status={status}"))
      == @tables.filter(it => it.status == status).map(it => it.id)
  }
}

test "reviews agree with a plain model" (steps: Steps) with scenarios {
  set_time_limit(5m)
  with_cast(cast => {
    var model = Model { requests: [ask(cast.ann), ask(cast.ann)] }

    // This starts the second request off, and the last steps finish whatever can be finished.
    first: List<Step> = [:advance(1, :home), :advance(1, :home)]
    last = List.filled_by<Step>(6, at => :advance(at / 3, :all))
    for step in first + steps + last {
      model.apply(cast, step)
      model.compare(cast)
    }
  })
}
