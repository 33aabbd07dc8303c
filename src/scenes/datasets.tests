// Uploading a dataset, and handing it over.
import server/scenarios
import /src/main { with_server }
import /src/records { Label }
import ./helpers/calls { hand_over, hire, id_of, log_in, sign_up, upload }
import ./helpers/reading { ids_in }
import ./helpers/samples { census, dataset_of, students_in }

test "a steward uploads a dataset, and the office sees it without its records" with scenarios {
  with_server(() => {
    (ann, analyst, steward) = (sign_up("ann"), hire("al", "analyst"), hire("sue", "steward"))
    for member in [ann, analyst] { expect upload(member, census()).status() == 403 }
    id = upload(steward, census()).text_at("id")
    expect ann.get("/datasets").status() == 403

    listed = analyst.get("/datasets")
    expect ids_in(listed) == [id] and listed.text_at("items.0.steward") == id_of(steward)
    expect listed.json_at("items.0.attributes") == `["major","year","kind"]`
    expect not listed.contains("exchange")
  })
}

test "a dataset with a repeated student, a missing value or a repeated attribute is refused"
    with scenarios {
  with_server(() => {
    steward = hire("sue", "steward")
    for (right, wrong) in [
      ("7001", "7000"),
      (`,"exchange"`, ""),
      (`"kind"`, `"year"`),
      ("Art", " "),
    ] {
      expect upload(steward, census().replace(right, wrong)).status() == 400
    }

    expect steward.get("/datasets").int_at("items.size") == 0
  })
}

test "a dataset's value may have 200 bytes" with scenarios {
  with_server(() => {
    (steward, longest) = (hire("sue", "steward"), "é".repeat(100))
    expect upload(steward, census().replace("Art", longest)).status() == 201
    expect upload(steward, census().replace("Art", longest + "a")).status() == 400
  })
}

test "a dataset may have 100 attributes" with scenarios {
  with_server(() => {
    steward = hire("sue", "steward")
    for (size, status) in [(100, 201), (101, 400)] {
      students = students_in([(List.filled<Label>(size, "x"), 5)])
      dataset = dataset_of(List.filled_by(size, at => "{at}"), students)
      expect upload(steward, dataset).status() == status
    }
  })
}

test "an admin hands a dataset to another steward" with scenarios {
  with_server(() => {
    (admin, sue, sam) = (log_in("root"), hire("sue", "steward"), hire("sam", "steward"))
    id = upload(sue, census()).text_at("id")
    expect hand_over(sam, id, to: sam).status() == 403
    expect hand_over(admin, id, to: sign_up("ann")).status() == 400
    expect hand_over(admin, id, to: sam).text_at("steward") == id_of(sam)
  })
}
