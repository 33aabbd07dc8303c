// Tests that find each route by themselves, and try it as several members.
import server/access_test { Customer }
import server/request_search
import server/scenarios { anonymous }
import server/two_worlds
import /src/main { with_server }
import /src/records { Label }
import /src/tabulation { Filter }
import ./helpers/calls {
  accepting, ask, collect, decline, hand_over, hire, log_in, reject, sign_as_officer,
  sign_as_steward, sign_up, submit, upload,
}
import ./helpers/office { Cast }
import ./helpers/samples {
  Class, by_year, by_year_of, census, dataset_of, dataset_of_majors, home_students, juniors, major,
  protected, students_in,
}

// This runs in two worlds, in which the table counts different students. Ann and a guest try every
// route with every word from the scene, so its dataset is kept small. The test fails if they're
// sent anything different.
test "until it's released, the requester learns nothing of a table" with scenarios {
  two_worlds.run(with_server, worlds => {
    (ann, analyst, steward) = (sign_up("ann"), hire("al", "analyst"), hire("sue", "steward"))
    dataset = upload(steward, dataset_of_majors([("Art", 5, 2)])).text_at("id")
    request = ask(ann)
    submitted = worlds.secretly_either(
      owner: analyst,
      outsiders: [ann, anonymous()],
      () => submit(analyst, request, dataset, by_year()),
      () => submit(analyst, request, dataset, by_year_of(juniors)),
    )
    expect sign_as_steward(steward, submitted.text_at("id")).status() == 200
  })
}

// Twelve students, six in each major and each year, whose table hides all four of its cells.
fn twelve_students(art_juniors: Int, first_number: Int, kind: Label) -> Text {
  classes: List<Class> = [
    (["Art", "junior", kind], art_juniors),
    (["Art", "senior", kind], 6 - art_juniors),
    (["Law", "senior", kind], art_juniors),
    (["Law", "junior", kind], 6 - art_juniors),
  ]

  dataset_of(["major", "year", "kind"], students_in(classes, first_number))
}

// The two worlds' records differ in every hidden count, in the students' numbers and in a value
// that no table shows. There's a table at each stage, and every role tries every route. The one
// that's left out lets an analyst draft other tables, which do tell of the records.
test "records and hidden counts stay out of every reply, before and after a release"
    with scenarios {
  set_time_limit(5m)
  two_worlds.run(
    with_server,
    worlds => {
      (ann, analyst, steward) = (sign_up("ann"), hire("al", "analyst"), hire("sue", "steward"))
      (officer, drafter) = (hire("pat", "privacy_officer"), hire("amy", "analyst"))
      uploaded = worlds.secretly_either(
        owner: drafter,
        outsiders: [ann, anonymous(), analyst, steward, officer, log_in("root")],
        () => upload(steward, twelve_students(2, 7_000, "home")),
        () => upload(steward, twelve_students(4, 8_000, "exchange")),
      )

      cast = Cast { ann, analyst, steward, officer, dataset: uploaded.text_at("id") }
      released = cast.draft(by_year()).release()
      expect collect(ann, released.request).json_at("sheet.rows.0")
        == `{"label":"Art","counts":[null,null],"total":6}`
      expect cast.percentages(released.request, "row") == "x x 100 / x x 100 / 50 50 100"
      expect cast.percentages(released.request, "column") == "x x 50 / x x 50 / 100 100 100"
      expect reject(officer, cast.draft(by_year()).table).status() == 200
      _ = cast.draft(by_year()).release([released.table])
      expect sign_as_officer(officer, cast.draft(by_year()).sign().table, accepting([])).status()
        == 409
      _ = cast.draft(by_year())
      _ = cast.draft(protected(by_year()))

      // An analyst can tell the worlds apart by how a draft is refused, and nobody else can.
      request = ask(ann)
      two_or_unknown = home_students + juniors + [major("Art")]
      for member in [drafter, ann, steward, officer] {
        _ = submit(member, request, cast.dataset, by_year_of(two_or_unknown))
      }
    },
    except: ["POST /requests/:id/tables"],
  )
}

// The office has one dataset, in which each customer's name is a major. Their tables then aren't
// near each other, so both can be set up by the same requests.
fn with_office(scene: fn()) {
  with_server(() => {
    _ = (hire("al", "analyst"), hire("pat", "privacy_officer"))
    majors = access_test.names.map<(Label, Int, Int)>(name => (name, 6, 6))
    expect upload(hire("sue", "steward"), dataset_of_majors(majors)).status() == 201
    scene()
  })
}

// A customer is one requester, with a request at each stage.
fn set_up_customer(name: Str) -> Customer {
  (requester, spare) = (sign_up(name), log_in(name))
  (admin, analyst, steward, officer) = (log_in("root"), log_in("al"), log_in("sue"), log_in("pat"))
  dataset = steward.get("/datasets").text_at("items.0.id")
  _ = hand_over(admin, upload(steward, census()).text_at("id"), to: steward)
  _ = ask(requester)
  _ = decline(analyst, ask(requester))

  filters = [Filter { attribute: "year", values: ["junior", "senior"] }, major(name)]
  cast = Cast { ann: requester, analyst, steward, officer, dataset }
  _ = reject(steward, cast.draft(by_year_of(filters)).table)
  _ = cast.draft(by_year_of(filters)).sign()
  _ = cast.draft(by_year_of(filters))
  _ = cast.draft(by_year_of(filters + juniors)).release()
  _ = cast.draft(protected(by_year_of(filters))).sign()
  Customer {
    people: [requester],
    staff: [admin, analyst, steward, officer],
    staff_only: [
      "/members/*", "/datasets/*", "/tables/*", "/requests/:id/decline", "/requests/:id/tables",
    ],
    leavers: [(spare, spare.new_request("POST", "/logout", ""))],
  }
}

test "each route keeps requesters apart" with scenarios {
  set_time_limit(5m)
  access_test.run(with_office, set_up_customer)
}

// This fails if a generated request breaks a rule in `State.rules`, causes a panic or gets a 500.
test "no sequence of requests breaks a rule" (seed: request_search.Seed) with scenarios {
  set_time_limit(5m)
  request_search.run(with_office, seed, set_up_customer)
}
