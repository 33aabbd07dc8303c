// These tests run the real server on a simulated network, disk and clock.
import json
import server/access_test { Customer }
import server/request_search
import server/rules
import server/scenarios { Reply, anonymous, kill, start }
import server/two_worlds
import ./groups { Cell }
import ./records { Label, Student }
import ./submission { NearRelease, TableStatus }
import ./tabulation { Filter }
import ./scenes/helpers/calls {
  accepting, ask, collect, decline, hand_over, hire, log_in, reject, sign_as_officer,
  sign_as_steward, sign_up, submit, upload,
}
import ./scenes/helpers/office { Case, Cast, hire_cast, with_cast }
import ./scenes/helpers/reading {
  counts_in, ids_in, is_outdated, near_ids, near_releases_in, percentage_sheet_in, sheet_in,
}
import ./scenes/helpers/samples {
  Class, by_major, by_year, by_year_of, census, census_sheet, dataset_of, dataset_of_majors,
  home_students, juniors, math_juniors, protected, students_in, the_juniors,
}

const admin_settings = ["ADMIN_NAME=root", "ADMIN_PASSWORD=root password"]

pub fn with_server(scene: fn()) { scenarios.run(main, settings: admin_settings, scene) }

// Starts the server on data like that of a version which didn't save groups.
fn main_without_groups() -> u8 {
  remove_groups() catch e { panic("{e}") }
  main()
}

fn remove_groups() {
  with saved_state.Store = database.open() {
    database.change(rules.no_caller(), (state, _) => {
      for id in state.groups.all().keys() { state.groups.remove(id) }
    })
  }
}

test "tables that were saved without their groups are compared too" with scenarios {
  scenarios.run(main_without_groups, settings: admin_settings, () => {
    cast = hire_cast()
    earlier = cast.draft(by_year()).release().table
    table = cast.draft(by_year_of(juniors)).sign().table
    kill()
    start([])
    expect sign_as_officer(cast.officer, table, accepting([])).text_at("error") == "near_release"
    expect sign_as_officer(cast.officer, table, accepting([earlier])).text_at("status")
      == "released"
  })
}

// The next test plays a reader who has two tables, and knows whom each of their counts is about.
// Its students have three attributes, each of which is "0" or "1".
type Attribute = a | b | c
type Bit = Int where 0 <= it <= 1
type Headcount = Int where 0 <= it <= 8
data Draft { rows: Attribute, columns: Attribute?, only: (Attribute, Bit)?, protect: Bool = false }

// A cell or a total, and the numbers of its students.
data Figure { cell: Cell, shown: Int?, students: Set<Int> }

fn Draft.body(self) -> json.Writer {
  var body = json.object().put("rows", @rows.name).put("protect", @protect)
  if @columns is some(columns) and columns != @rows { body = body.put("columns", columns.name) }
  if @only is some((attribute, bit)) {
    body = body.put("filters", [Filter { attribute: attribute.name, values: ["{bit}"] }])
  }

  body
}

fn Draft.figures(self, students: [Student], reply: Reply) -> List<Figure> {
  sheet = sheet_in(reply)
  var figures = List<Figure>()
  for r, line in sheet.lines() {
    for c, shown in line {
      (row, column) = (sheet.rows.get(r)?.label, sheet.columns.get(c))
      inside = students.filter(it => {
        if @only is some((attribute, bit)) and it.values[Int(attribute)] != "{bit}" { return false }
        (row is none or row == it.values[Int(@rows)])
          and (column is none | some("All") or column == it.values[Int(@columns else @rows)])
      })

      numbers = Set.of(inside.map(it => it.number))
      figures.push(Figure { cell: Cell { row, column }, shown, students: numbers })
    }
  }

  figures
}

// Whether taking `part` from `whole` leaves a small group, or one of them is the other's hidden
// count.
fn exposes_by_subtracting(whole: Figure, part: Figure) -> Bool {
  if part.students.is_empty() or not whole.students.has_all(part.students) { return false }
  match (whole.shown, part.shown) {
    (some(more), some(fewer)) => 1 <= more - fewer <= 4
    (none, none) => false
    else => whole.students == part.students
  }
}

// The first and the last kind are large, so that every table counts enough students.
fn students_of_each_kind(headcounts: [Headcount]) -> List<Student> {
  students_in(List.filled_by<Class>(headcounts.size, kind => {
    extra = if kind is 0 | 7 { 9 } else { 0 }
    (["{kind / 4}", "{kind / 2 % 2}", "{kind % 2}"], headcounts[kind] + extra)
  }))
}

test "a table is near a release if the two expose a small or a hidden count" (
  headcounts: [Headcount; 8],
  first: Draft,
) with scenarios {
  set_time_limit(5m)
  students = students_of_each_kind(headcounts)
  with_cast(office => {
    cast = office.with_dataset(dataset_of(["a", "b", "c"], students))
    earlier = first.figures(students, cast.draft(first.body()).release().review)
    for (rows, columns, filtered) in [
      (Attribute.a, Attribute.b, Attribute.c),
      (:b, :c, :a),
      (:c, :a, :b),
    ] {
      for only in [none, some((filtered, Bit(0))), some((rows, Bit(1)))] {
        second = Draft { rows, columns, only }
        reply = cast.draft(second.body()).review
        later = second.figures(students, reply)
        if earlier.any(
          a => later.any(b => exposes_by_subtracting(a, b) or exposes_by_subtracting(b, a))
        ) {
          expect reply.int_at("near_releases.size") == 1
        }
      }
    }
  })
}

// These follow the words of the rules, and compare every pair of counts.
data Release { table: Text, figures: List<Figure> }

fn Figure.is_public(self, releases: [Release]) -> Bool {
  not @students.is_empty() and releases.any(release => {
    release.figures.any(it => it.shown is not none and it.students == @students)
  })
}

fn Figure.apart_from(self, other: Figure) -> Int {
  @students.difference(other.students).size + other.students.difference(@students).size
}

// Whether this count, when shown, leaves a small group beside `other`, or shows what that hides.
fn Figure.exposes(self, other: Figure) -> Bool {
  @students.has_any(other.students) and match other.shown {
    some(count) => count != @students.size and @apart_from(other) < 5
    none => @students == other.students
  }
}

// Whether `other` is shown, and taking one of the two from the other leaves a count that `table`
// hides.
fn Figure.leaves_hidden(self, other: Figure, table: [Figure]) -> Bool {
  other.shown is not none and [(self, other), (other, self)].any(((whole, part)) => {
    rest = whole.students.difference(part.students)
    whole.students.has_all(part.students)
      and not part.students.is_empty()
      and not rest.is_empty()
      and table.any(it => it.shown is none and it.students == rest)
  })
}

fn Figure.is_telling(self, releases: [Release]) -> Bool {
  not @is_public(releases) and releases.any(release => {
    release.figures.any(it => @exposes(it) or @leaves_hidden(it, release.figures))
  })
}

fn giveaways_among(figures: [Figure], releases: [Release]) -> List<Cell> {
  figures
    .filter(it => if it.shown is none { it.is_public(releases) } else { it.is_telling(releases) })
    .map(it => it.cell)
}

// Returns every entry that a review may have for this release, which is none if it isn't near.
fn Release.entries_for(self, figures: [Figure]) -> List<NearRelease> {
  apart = figures[figures.size - 1].apart_from(@figures[@figures.size - 1])
  if apart < 5 { return [NearRelease { table: @table, differs_by: apart }] }

  both = @figures + figures
  figures.flat_map(own => {
    @figures
      .filter(it => if own.shown is none {
        it.shown is not none and it.exposes(own)
      } else {
        own.exposes(it) or own.leaves_hidden(it, both)
      })
      .map(it => NearRelease { table: @table, differs_by: own.apart_from(it), cell: own.cell })
  })
}

fn check_near_releases(review: Reply, figures: [Figure], releases: [Release]) {
  near = near_releases_in(review)
  allowed = releases.map(it => it.entries_for(figures)).filter(it => not it.is_empty())
  expect near.size == allowed.size
  for at, entry in near { expect allowed[at].has(entry) }
}

// The first two drafts are submitted together, and so are the last two. So the second of each pair
// may be outdated by the time that it's signed.
test "near releases, giveaways and outdated protection agree with a plain model" (
  headcounts: [Headcount; 8],
  drafts: [Draft; 4],
) with scenarios {
  set_time_limit(5m)
  students = students_of_each_kind(headcounts)
  with_cast(office => {
    cast = office.with_dataset(dataset_of(["a", "b", "c"], students))
    var released = List<Release>()
    for pair in drafts.chunks(2) {
      (reviews, on_submission) = (pair.map(it => cast.draft(it.body()).review), copy released)
      for at, draft in pair {
        (table, figures) = (reviews[at].text_at("id"), draft.figures(students, reviews[at]))
        (listed, now) =
          (giveaways_among(figures, on_submission), giveaways_among(figures, released))
        expect reviews[at].json_at("giveaways") == json.encode(listed)
        expect figures.all(it => it.shown is none or it.shown == it.students.size)

        signed = sign_as_steward(cast.steward, table)
        expect signed.json_at("giveaways") == json.encode(now)
        check_near_releases(signed, figures, released)
        reply = sign_as_officer(cast.officer, table, accepting(near_ids(signed)))
        if draft.protect and not now.all(it => listed.has(it)) {
          expect is_outdated(reply)
          continue
        }

        expect reply.status() == 200
        expect not draft.protect
          or figures.all(it => it.shown is none or not it.is_telling(released))
        released.push(Release { table, figures })
      }
    }
  })
}

test "percentages have the form and the labels of the sheet" with scenarios {
  with_cast(cast => {
    reply = collect(cast.ann, cast.draft(by_year()).release().request, "row")
    expect reply.json_at("sheet") == census_sheet
    expect reply.json_at("percentages")
      == `{"columns":["junior","senior"],"rows":[`
        + `{"label":"Art","counts":[null,null],"total":100.0},`
        + `{"label":"Law","counts":[null,null],"total":100.0},`
        + `{"label":"Math","counts":[58.3,41.7],"total":100.0}],`
        + `"column_totals":[63.0,37.0],"total":100.0}`
  })
}

test "an earlier release has percentages too, and they change nothing else" with scenarios {
  with_cast(cast => {
    request = cast.draft(by_year()).release().request
    plain = collect(cast.ann, request).body
    kill()
    start([])
    expect cast.percentages(request, "column") == "x x 14 / x x 26 / 55.6 67.6 60 / 100 100 100"

    reply = collect(cast.ann, request, "column")
    expect reply.body.replace(`,"percentages":` + reply.json_at("percentages"), "") == plain
    expect collect(cast.ann, request).body == plain and not plain.contains("percentages")
  })
}

test "each percentage is rounded by itself, and a zero has one" with scenarios {
  with_cast(cast => {
    request = cast.with_majors([("Art", 5, 75), ("Law", 0, 20)]).draft(by_year()).release().request
    expect cast.percentages(request, "row") == "6.3 93.8 100 / 0 100 100 / 5 95 100"
  })
}

test "a table of one column has percentages both ways" with scenarios {
  with_cast(cast => {
    request = cast.in_term(0, 0).draft(by_major()).release().request
    expect cast.percentages(request, "column") == "13.3 13.3 / 20 20 / 26.7 26.7 / 40 40 / 100 100"
    expect cast.percentages(request, "row") == "100 100 / 100 100 / 100 100 / 100 100 / 100 100"
  })
}

test "a protected table's hidden counts have no percentages" with scenarios {
  with_cast(cast => {
    _ = cast.draft(by_year()).release()
    request = cast.draft(protected(the_juniors())).release().request
    expect cast.percentages(request, "column") == "x x / x x / 55.6 55.6 / 100 100"
  })
}

// Law's 30 at 20.3% would tell the total of 148, and so that 2 of Art's 20 students have left.
test "no percentage tells a hidden grand total" with scenarios {
  with_cast(cast => {
    _ = cast.in_term(0, 0).draft(by_major()).release()
    spring = cast.in_term(2, 0).draft(protected(by_major()))
    request = spring.release(near_ids(spring.review)).request
    expect counts_in(collect(cast.ann, request)) == "x x / 30 30 / 40 40 / 60 60 / x x"
    expect cast.percentages(request, "column") == "x x / x x / x x / x x / x x"
    expect cast.percentages(request, "row") == "x x / 100 100 / 100 100 / 100 100 / x x"
  })
}

// Math's 20 juniors at 40% would tell its hidden total of 50, and its 30 seniors.
test "without protection too, only a zero has a percentage of a hidden total" with scenarios {
  with_cast(cast => {
    Case { request, review, .. } =
      cast.with_majors([("Art", 2, 0), ("Law", 8, 0), ("Math", 20, 30)]).draft(by_year()).release()
    expect counts_in(review) == "x x x / x 0 x / 20 x x / 30 30 60"
    expect cast.percentages(request, "row") == "x x x / x 0 x / x x x / 50 50 100"
    expect cast.percentages(request, "column") == "x x x / x 0 x / 66.7 x x / 100 100 100"
  })
}

test "percentages go only to whoever may collect the table, by row or by column" with scenarios {
  with_cast(cast => {
    Case { request, table, .. } = cast.draft(by_year()).sign()
    early = collect(cast.ann, request, "row")
    expect early.status() == 409 and early.text_at("error") == "not_released"
    expect collect(cast.ann, request, "total").status() == 400

    expect sign_as_officer(cast.officer, table).status() == 200
    expect collect(sign_up("bo"), request, "row").status() == 404
    expect collect(cast.analyst, request, "row").status() == 403
    expect collect(anonymous(), request, "row").status() == 401
    for percent in [
      "total", "Row", "", "row%20", "0", "row,column", "row&percent=total", "total&percent=row",
    ] {
      expect collect(cast.ann, request, percent).status() == 400
    }
  })
}

test "percentages agree with a plain model" (headcounts: [Headcount; 8], drafts: [Draft; 2])
    with scenarios {
  set_time_limit(5m)
  students = students_of_each_kind(headcounts)
  with_cast(office => {
    cast = office.with_dataset(dataset_of(["a", "b", "c"], students))
    for draft in drafts {
      case = cast.draft(draft.body())
      request = case.release(near_ids(case.review)).request
      for percent in ["row", "column"] {
        reply = collect(cast.ann, request, percent)
        figures = draft.figures(students, reply)
        expect percentage_sheet_in(reply).lines().join([])
          == figures.map(it => it.percentage(figures, percent))
      }
    }
  })
}

fn Figure.percentage(self, figures: [Figure], percent: Str) -> F64? {
  end = if percent == "row" { Cell { ..@cell, column: none } } else { Cell { ..@cell, row: none } }
  total = figures.first_where(it => it.cell == end) else panic("every line has a total")
  if @shown is none or (total.shown is none and not @students.is_empty()) { return none }
  (F64(1_000 * @students.size) / F64(total.students.size)).round() / 10
}

// The next test follows two requests in a plain model. The proofs say what's never saved, so this
// also checks that all valid work is accepted. `advance` takes a request's next step, which lets a
// short run reach a release. The others try any step on any table, in or out of turn.
type Which = Int where 0 <= it <= 1
type Cohort = all | home | junior | math_junior
type Review = steward_signs | officer_signs | officer_accepts | rejects

type Step =
  | advance(Which, Cohort)
  | submit(Which, Cohort)
  | review(u8, Review)
  | decline(Which)
  | crash

type Steps = List<Step> where it.size <= 24

data ModelTable { id: Text, request: Which, cohort: Cohort, sheet: Text, status: TableStatus }
data Model { requests: List<Text>, declined: Set<Which> = Set(), tables: List<ModelTable> = [] }

fn Model.standing(self, request: Which) -> Int? {
  @tables.find_where(it => it.request == request and it.status is not :rejected)
}

fn Model.status(self, request: Which) -> Str {
  at = @standing(request) else return if @declined.has(request) { "declined" } else { "open" }
  if @tables[at].status is :released { "released" } else { "in_review" }
}

fn Model.submit(edit self, cast: Cast, request: Which, cohort: Cohort) {
  filters = match cohort {
    :all => List<Filter>()
    :home => home_students
    :junior => juniors
    :math_junior => math_juniors
  }

  reply = submit(cast.analyst, @requests[request], cast.dataset, by_year_of(filters))
  expect reply.status() == if @status(request) == "open" { 201 } else { 409 }
  if reply.status() != 201 { return }
  (id, sheet) = (reply.text_at("id"), reply.json_at("sheet"))
  @tables.push(ModelTable { id, request, cohort, sheet, status: :awaiting_steward })
}

fn Model.review(edit self, cast: Cast, at: Int, review: Review) {
  ModelTable { id, cohort, status, .. } = @tables[at]

  // All the students and the home students differ by two, and the juniors' table shows what theirs
  // hide.
  near = @tables
    .filter(
      it => it.status is :released and (it.cohort is :math_junior) == (cohort is :math_junior)
    )
    .map(it => it.id)

  next: TableStatus? = match (review, status) {
    (:steward_signs, :awaiting_steward) => :awaiting_officer
    (:officer_signs, :awaiting_officer) if near.is_empty() => :released
    (:officer_accepts, :awaiting_officer) => :released
    (:rejects, :awaiting_steward | :awaiting_officer) => :rejected
    else => none
  }

  reply = match review {
    :steward_signs => sign_as_steward(cast.steward, id)
    :officer_signs => sign_as_officer(cast.officer, id, accepting([]))
    :officer_accepts => sign_as_officer(cast.officer, id, accepting(near))
    :rejects => reject(cast.analyst, id)
  }

  expect reply.status() == if next is none { 409 } else { 200 }
  @tables[at].status = next else status
}

fn Model.apply(edit self, cast: Cast, step: Step) {
  match step {
    :advance(request, cohort) => {
      at = @standing(request) else return @submit(cast, request, cohort)
      is_signed = @tables[at].status is not :awaiting_steward
      @review(cast, at, if is_signed { :officer_accepts } else { :steward_signs })
    }
    :submit(request, cohort) => @submit(cast, request, cohort)
    :review(pick, review) => if not @tables.is_empty() {
      @review(cast, Int(pick) % @tables.size, review)
    }
    :decline(request) => {
      is_open = @status(request) == "open"
      reply = decline(cast.analyst, @requests[request])
      expect reply.status() == if is_open { 200 } else { 409 }
      if is_open { @declined.add(request) }
    }
    :crash => {
      kill()
      start([])
    }
  }
}

fn Model.compare(self, cast: Cast) {
  for which, request in @requests {
    expect cast.ann.get("/requests/{request}").text_at("status") == @status(which)
    collected = collect(cast.ann, request)
    if @standing(which) is some(at) and @tables[at].status is :released {
      expect collected.json_at("sheet") == @tables[at].sheet
    } else {
      expect collected.text_at("error") == "not_released"
    }
  }

  for status in TableStatus.all {
    expect ids_in(cast.officer.get("/tables?status={status}"))
      == @tables.filter(it => it.status == status).map(it => it.id)
  }
}

test "reviews agree with a plain model" (steps: Steps) with scenarios {
  set_time_limit(5m)
  with_cast(cast => {
    var model = Model { requests: [ask(cast.ann), ask(cast.ann)] }

    // This starts the second request off, and the last steps finish whatever can be finished.
    first: List<Step> = [:advance(1, :home), :advance(1, :home)]
    last = List.filled_by<Step>(6, at => :advance(at / 3, :all))
    for step in first + steps + last {
      model.apply(cast, step)
      model.compare(cast)
    }
  })
}

// This runs in two worlds, in which the table counts different students. Ann and a guest try every
// route with every word from the scene, so its dataset is kept small. The test fails if they're
// sent anything different.
test "until it's released, the requester learns nothing of a table" with scenarios {
  two_worlds.run(with_server, worlds => {
    (ann, analyst, steward) = (sign_up("ann"), hire("al", "analyst"), hire("sue", "steward"))
    dataset = upload(steward, dataset_of_majors([("Art", 5, 2)])).text_at("id")
    request = ask(ann)
    submitted = worlds.secretly_either(
      owner: analyst,
      outsiders: [ann, anonymous()],
      () => submit(analyst, request, dataset, by_year()),
      () => submit(analyst, request, dataset, by_year_of(juniors)),
    )
    expect sign_as_steward(steward, submitted.text_at("id")).status() == 200
  })
}

// Twelve students, six in each major and each year, whose table hides all four of its cells.
fn twelve_students(art_juniors: Int, first_number: Int, kind: Label) -> Text {
  classes: List<Class> = [
    (["Art", "junior", kind], art_juniors),
    (["Art", "senior", kind], 6 - art_juniors),
    (["Law", "senior", kind], art_juniors),
    (["Law", "junior", kind], 6 - art_juniors),
  ]

  dataset_of(["major", "year", "kind"], students_in(classes, first_number))
}

// The two worlds' records differ in every hidden count, in the students' numbers and in a value
// that no table shows. There's a table at each stage, and every role tries every route. The one
// that's left out lets an analyst draft other tables, which do tell of the records.
test "records and hidden counts stay out of every reply, before and after a release"
    with scenarios {
  set_time_limit(5m)
  two_worlds.run(
    with_server,
    worlds => {
      (ann, analyst, steward) = (sign_up("ann"), hire("al", "analyst"), hire("sue", "steward"))
      (officer, drafter) = (hire("pat", "privacy_officer"), hire("amy", "analyst"))
      uploaded = worlds.secretly_either(
        owner: drafter,
        outsiders: [ann, anonymous(), analyst, steward, officer, log_in("root")],
        () => upload(steward, twelve_students(2, 7_000, "home")),
        () => upload(steward, twelve_students(4, 8_000, "exchange")),
      )

      cast = Cast { ann, analyst, steward, officer, dataset: uploaded.text_at("id") }
      released = cast.draft(by_year()).release()
      expect collect(ann, released.request).json_at("sheet.rows.0")
        == `{"label":"Art","counts":[null,null],"total":6}`
      expect cast.percentages(released.request, "row") == "x x 100 / x x 100 / 50 50 100"
      expect cast.percentages(released.request, "column") == "x x 50 / x x 50 / 100 100 100"
      expect reject(officer, cast.draft(by_year()).table).status() == 200
      _ = cast.draft(by_year()).release([released.table])
      expect sign_as_officer(officer, cast.draft(by_year()).sign().table, accepting([])).status()
        == 409
      _ = cast.draft(by_year())
      _ = cast.draft(protected(by_year()))

      // An analyst can tell the worlds apart by how a draft is refused, and nobody else can.
      request = ask(ann)
      two_or_unknown = home_students + juniors + [Filter { attribute: "major", values: ["Art"] }]
      for member in [drafter, ann, steward, officer] {
        _ = submit(member, request, cast.dataset, by_year_of(two_or_unknown))
      }
    },
    except: ["POST /requests/:id/tables"],
  )
}

// The office has one dataset, in which each customer's name is a major. Their tables then aren't
// near each other, so both can be set up by the same requests.
fn with_office(scene: fn()) {
  with_server(() => {
    _ = (hire("al", "analyst"), hire("pat", "privacy_officer"))
    majors = access_test.names.map<(Label, Int, Int)>(name => (name, 6, 6))
    expect upload(hire("sue", "steward"), dataset_of_majors(majors)).status() == 201
    scene()
  })
}

// A customer is one requester, with a request at each stage. The next tests find each route by
// themselves.
fn set_up_customer(name: Str) -> Customer {
  (requester, spare) = (sign_up(name), log_in(name))
  (admin, analyst, steward, officer) = (log_in("root"), log_in("al"), log_in("sue"), log_in("pat"))
  dataset = steward.get("/datasets").text_at("items.0.id")
  _ = hand_over(admin, upload(steward, census()).text_at("id"), to: steward)
  _ = ask(requester)
  _ = decline(analyst, ask(requester))

  filters = [
    Filter { attribute: "year", values: ["junior", "senior"] },
    Filter { attribute: "major", values: [name] },
  ]
  tables = List.filled_by(
    3,
    _ => submit(analyst, ask(requester), dataset, by_year_of(filters)).text_at("id"),
  )
  _ = reject(steward, tables[0])
  _ = sign_as_steward(steward, tables[1])
  released = submit(analyst, ask(requester), dataset, by_year_of(filters + juniors)).text_at("id")
  _ = sign_as_steward(steward, released)
  _ = sign_as_officer(officer, released, accepting([]))
  reply = submit(analyst, ask(requester), dataset, protected(by_year_of(filters)))
  _ = sign_as_steward(steward, reply.text_at("id"))
  Customer {
    people: [requester],
    staff: [admin, analyst, steward, officer],
    staff_only: [
      "/members/*", "/datasets/*", "/tables/*", "/requests/:id/decline", "/requests/:id/tables",
    ],
    leavers: [(spare, spare.new_request("POST", "/logout", ""))],
  }
}

test "each route keeps requesters apart" with scenarios {
  set_time_limit(5m)
  access_test.run(with_office, set_up_customer)
}

// This fails if a generated request breaks a rule in state.stet, causes a panic or gets a 500.
test "no sequence of requests breaks a rule" (seed: request_search.Seed) with scenarios {
  set_time_limit(5m)
  request_search.run(with_office, seed, set_up_customer)
}
