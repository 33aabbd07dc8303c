// These tests run the real server on a simulated network, disk and clock.
import server/access_test { Customer }
import server/request_search
import server/rules
import server/scenarios { anonymous, kill, start }
import server/two_worlds
import ./records { Label }
import ./submission { TableStatus }
import ./tabulation { Filter }
import ./scenes/helpers/calls {
  accepting, ask, collect, decline, hand_over, hire, log_in, reject, sign_as_officer,
  sign_as_steward, sign_up, submit, upload,
}
import ./scenes/helpers/office { Cast, hire_cast, with_cast }
import ./scenes/helpers/reading { ids_in }
import ./scenes/helpers/samples {
  Class, by_year, by_year_of, census, dataset_of, dataset_of_majors, home_students, juniors,
  math_juniors, protected, students_in,
}

const admin_settings = ["ADMIN_NAME=root", "ADMIN_PASSWORD=root password"]

pub fn with_server(scene: fn()) { scenarios.run(main, settings: admin_settings, scene) }

// Starts the server on data like that of a version which didn't save groups.
fn main_without_groups() -> u8 {
  remove_groups() catch e { panic("{e}") }
  main()
}

fn remove_groups() {
  with saved_state.Store = database.open() {
    database.change(rules.no_caller(), (state, _) => {
      for id in state.groups.all().keys() { state.groups.remove(id) }
    })
  }
}

test "tables that were saved without their groups are compared too" with scenarios {
  scenarios.run(main_without_groups, settings: admin_settings, () => {
    cast = hire_cast()
    earlier = cast.draft(by_year()).release().table
    table = cast.draft(by_year_of(juniors)).sign().table
    kill()
    start([])
    expect sign_as_officer(cast.officer, table, accepting([])).text_at("error") == "near_release"
    expect sign_as_officer(cast.officer, table, accepting([earlier])).text_at("status")
      == "released"
  })
}

// The next test follows two requests in a plain model. The proofs say what's never saved, so this
// also checks that all valid work is accepted. `advance` takes a request's next step, which lets a
// short run reach a release. The others try any step on any table, in or out of turn.
type Which = Int where 0 <= it <= 1
type Cohort = all | home | junior | math_junior
type Review = steward_signs | officer_signs | officer_accepts | rejects

type Step =
  | advance(Which, Cohort)
  | submit(Which, Cohort)
  | review(u8, Review)
  | decline(Which)
  | crash

type Steps = List<Step> where it.size <= 24

data ModelTable { id: Text, request: Which, cohort: Cohort, sheet: Text, status: TableStatus }
data Model { requests: List<Text>, declined: Set<Which> = Set(), tables: List<ModelTable> = [] }

fn Model.standing(self, request: Which) -> Int? {
  @tables.find_where(it => it.request == request and it.status is not :rejected)
}

fn Model.status(self, request: Which) -> Str {
  at = @standing(request) else return if @declined.has(request) { "declined" } else { "open" }
  if @tables[at].status is :released { "released" } else { "in_review" }
}

fn Model.submit(edit self, cast: Cast, request: Which, cohort: Cohort) {
  filters = match cohort {
    :all => List<Filter>()
    :home => home_students
    :junior => juniors
    :math_junior => math_juniors
  }

  reply = submit(cast.analyst, @requests[request], cast.dataset, by_year_of(filters))
  expect reply.status() == if @status(request) == "open" { 201 } else { 409 }
  if reply.status() != 201 { return }
  (id, sheet) = (reply.text_at("id"), reply.json_at("sheet"))
  @tables.push(ModelTable { id, request, cohort, sheet, status: :awaiting_steward })
}

fn Model.review(edit self, cast: Cast, at: Int, review: Review) {
  ModelTable { id, cohort, status, .. } = @tables[at]

  // All the students and the home students differ by two, and the juniors' table shows what theirs
  // hide.
  near = @tables
    .filter(
      it => it.status is :released and (it.cohort is :math_junior) == (cohort is :math_junior)
    )
    .map(it => it.id)

  next: TableStatus? = match (review, status) {
    (:steward_signs, :awaiting_steward) => :awaiting_officer
    (:officer_signs, :awaiting_officer) if near.is_empty() => :released
    (:officer_accepts, :awaiting_officer) => :released
    (:rejects, :awaiting_steward | :awaiting_officer) => :rejected
    else => none
  }

  reply = match review {
    :steward_signs => sign_as_steward(cast.steward, id)
    :officer_signs => sign_as_officer(cast.officer, id, accepting([]))
    :officer_accepts => sign_as_officer(cast.officer, id, accepting(near))
    :rejects => reject(cast.analyst, id)
  }

  expect reply.status() == if next is none { 409 } else { 200 }
  @tables[at].status = next else status
}

fn Model.apply(edit self, cast: Cast, step: Step) {
  match step {
    :advance(request, cohort) => {
      at = @standing(request) else return @submit(cast, request, cohort)
      is_signed = @tables[at].status is not :awaiting_steward
      @review(cast, at, if is_signed { :officer_accepts } else { :steward_signs })
    }
    :submit(request, cohort) => @submit(cast, request, cohort)
    :review(pick, review) => if not @tables.is_empty() {
      @review(cast, Int(pick) % @tables.size, review)
    }
    :decline(request) => {
      is_open = @status(request) == "open"
      reply = decline(cast.analyst, @requests[request])
      expect reply.status() == if is_open { 200 } else { 409 }
      if is_open { @declined.add(request) }
    }
    :crash => {
      kill()
      start([])
    }
  }
}

fn Model.compare(self, cast: Cast) {
  for which, request in @requests {
    expect cast.ann.get("/requests/{request}").text_at("status") == @status(which)
    collected = collect(cast.ann, request)
    if @standing(which) is some(at) and @tables[at].status is :released {
      expect collected.json_at("sheet") == @tables[at].sheet
    } else {
      expect collected.text_at("error") == "not_released"
    }
  }

  for status in TableStatus.all {
    expect ids_in(cast.officer.get("/tables?status={status}"))
      == @tables.filter(it => it.status == status).map(it => it.id)
  }
}

test "reviews agree with a plain model" (steps: Steps) with scenarios {
  set_time_limit(5m)
  with_cast(cast => {
    var model = Model { requests: [ask(cast.ann), ask(cast.ann)] }

    // This starts the second request off, and the last steps finish whatever can be finished.
    first: List<Step> = [:advance(1, :home), :advance(1, :home)]
    last = List.filled_by<Step>(6, at => :advance(at / 3, :all))
    for step in first + steps + last {
      model.apply(cast, step)
      model.compare(cast)
    }
  })
}

// This runs in two worlds, in which the table counts different students. Ann and a guest try every
// route with every word from the scene, so its dataset is kept small. The test fails if they're
// sent anything different.
test "until it's released, the requester learns nothing of a table" with scenarios {
  two_worlds.run(with_server, worlds => {
    (ann, analyst, steward) = (sign_up("ann"), hire("al", "analyst"), hire("sue", "steward"))
    dataset = upload(steward, dataset_of_majors([("Art", 5, 2)])).text_at("id")
    request = ask(ann)
    submitted = worlds.secretly_either(
      owner: analyst,
      outsiders: [ann, anonymous()],
      () => submit(analyst, request, dataset, by_year()),
      () => submit(analyst, request, dataset, by_year_of(juniors)),
    )
    expect sign_as_steward(steward, submitted.text_at("id")).status() == 200
  })
}

// Twelve students, six in each major and each year, whose table hides all four of its cells.
fn twelve_students(art_juniors: Int, first_number: Int, kind: Label) -> Text {
  classes: List<Class> = [
    (["Art", "junior", kind], art_juniors),
    (["Art", "senior", kind], 6 - art_juniors),
    (["Law", "senior", kind], art_juniors),
    (["Law", "junior", kind], 6 - art_juniors),
  ]

  dataset_of(["major", "year", "kind"], students_in(classes, first_number))
}

// The two worlds' records differ in every hidden count, in the students' numbers and in a value
// that no table shows. There's a table at each stage, and every role tries every route. The one
// that's left out lets an analyst draft other tables, which do tell of the records.
test "records and hidden counts stay out of every reply, before and after a release"
    with scenarios {
  set_time_limit(5m)
  two_worlds.run(
    with_server,
    worlds => {
      (ann, analyst, steward) = (sign_up("ann"), hire("al", "analyst"), hire("sue", "steward"))
      (officer, drafter) = (hire("pat", "privacy_officer"), hire("amy", "analyst"))
      uploaded = worlds.secretly_either(
        owner: drafter,
        outsiders: [ann, anonymous(), analyst, steward, officer, log_in("root")],
        () => upload(steward, twelve_students(2, 7_000, "home")),
        () => upload(steward, twelve_students(4, 8_000, "exchange")),
      )

      cast = Cast { ann, analyst, steward, officer, dataset: uploaded.text_at("id") }
      released = cast.draft(by_year()).release()
      expect collect(ann, released.request).json_at("sheet.rows.0")
        == `{"label":"Art","counts":[null,null],"total":6}`
      expect cast.percentages(released.request, "row") == "x x 100 / x x 100 / 50 50 100"
      expect cast.percentages(released.request, "column") == "x x 50 / x x 50 / 100 100 100"
      expect reject(officer, cast.draft(by_year()).table).status() == 200
      _ = cast.draft(by_year()).release([released.table])
      expect sign_as_officer(officer, cast.draft(by_year()).sign().table, accepting([])).status()
        == 409
      _ = cast.draft(by_year())
      _ = cast.draft(protected(by_year()))

      // An analyst can tell the worlds apart by how a draft is refused, and nobody else can.
      request = ask(ann)
      two_or_unknown = home_students + juniors + [Filter { attribute: "major", values: ["Art"] }]
      for member in [drafter, ann, steward, officer] {
        _ = submit(member, request, cast.dataset, by_year_of(two_or_unknown))
      }
    },
    except: ["POST /requests/:id/tables"],
  )
}

// The office has one dataset, in which each customer's name is a major. Their tables then aren't
// near each other, so both can be set up by the same requests.
fn with_office(scene: fn()) {
  with_server(() => {
    _ = (hire("al", "analyst"), hire("pat", "privacy_officer"))
    majors = access_test.names.map<(Label, Int, Int)>(name => (name, 6, 6))
    expect upload(hire("sue", "steward"), dataset_of_majors(majors)).status() == 201
    scene()
  })
}

// A customer is one requester, with a request at each stage. The next tests find each route by
// themselves.
fn set_up_customer(name: Str) -> Customer {
  (requester, spare) = (sign_up(name), log_in(name))
  (admin, analyst, steward, officer) = (log_in("root"), log_in("al"), log_in("sue"), log_in("pat"))
  dataset = steward.get("/datasets").text_at("items.0.id")
  _ = hand_over(admin, upload(steward, census()).text_at("id"), to: steward)
  _ = ask(requester)
  _ = decline(analyst, ask(requester))

  filters = [
    Filter { attribute: "year", values: ["junior", "senior"] },
    Filter { attribute: "major", values: [name] },
  ]
  tables = List.filled_by(
    3,
    _ => submit(analyst, ask(requester), dataset, by_year_of(filters)).text_at("id"),
  )
  _ = reject(steward, tables[0])
  _ = sign_as_steward(steward, tables[1])
  released = submit(analyst, ask(requester), dataset, by_year_of(filters + juniors)).text_at("id")
  _ = sign_as_steward(steward, released)
  _ = sign_as_officer(officer, released, accepting([]))
  reply = submit(analyst, ask(requester), dataset, protected(by_year_of(filters)))
  _ = sign_as_steward(steward, reply.text_at("id"))
  Customer {
    people: [requester],
    staff: [admin, analyst, steward, officer],
    staff_only: [
      "/members/*", "/datasets/*", "/tables/*", "/requests/:id/decline", "/requests/:id/tables",
    ],
    leavers: [(spare, spare.new_request("POST", "/logout", ""))],
  }
}

test "each route keeps requesters apart" with scenarios {
  set_time_limit(5m)
  access_test.run(with_office, set_up_customer)
}

// This fails if a generated request breaks a rule in state.stet, causes a panic or gets a 500.
test "no sequence of requests breaks a rule" (seed: request_search.Seed) with scenarios {
  set_time_limit(5m)
  request_search.run(with_office, seed, set_up_customer)
}
