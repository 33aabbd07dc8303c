// The datasets, filters and tables that the scenes share.
import json
import /src/records { Label, Student }
import /src/tabulation { Filter }

pub fn dataset_of(take attributes: List<Text>, take students: List<Student>) -> Text {
  json.object()
    .put("name", "Census")
    .put("attributes", attributes)
    .put("students", students)
    .finish()
}

// Some values, and how many students have them.
pub type Class = (List<Label>, Int)

// The students are numbered in order.
pub fn students_in(classes: [Class], first_number: Int = 0) -> List<Student> {
  var students = List<Student>()
  for (values, size) in classes {
    for _ in 0..size {
      students.push(Student { number: first_number + students.size, values })
    }
  }

  students
}

// A dataset that has these numbers of juniors and seniors in each major.
pub fn dataset_of_majors(majors: [(Label, Int, Int)]) -> Text {
  classes = majors.flat_map<Class>(((major, junior_count, senior_count)) => {
    [([major, "junior"], junior_count), ([major, "senior"], senior_count)]
  })

  dataset_of(["major", "year"], students_in(classes))
}

// A dataset of 100 students. Two of them are exchange students, and two are seniors in Art.
pub fn census(first_number: Int = 7_000) -> Text {
  classes: List<Class> = [
    (["Art", "junior", "home"], 12),
    (["Art", "senior", "home"], 2),
    (["Law", "junior", "home"], 16),
    (["Law", "senior", "home"], 10),
    (["Math", "junior", "home"], 35),
    (["Math", "senior", "home"], 23),
    (["Math", "senior", "exchange"], 2),
  ]

  dataset_of(["major", "year", "kind"], students_in(classes, first_number))
}

pub const census_sheet = `{"columns":["junior","senior"],"rows":[`
  + `{"label":"Art","counts":[null,null],"total":14},`
  + `{"label":"Law","counts":[null,null],"total":26},`
  + `{"label":"Math","counts":[35,25],"total":60}],"column_totals":[63,37],"total":100}`

// This leaves out just the two exchange students.
pub const home_students: List<Filter> = [Filter { attribute: "kind", values: ["home"] }]
pub const juniors: List<Filter> = [Filter { attribute: "year", values: ["junior"] }]

// The whole census shows these 35 students too, so a table of them tells nothing new.
pub const math_juniors: List<Filter> = juniors + [major("Math")]

pub fn major(name: Label) -> Filter { Filter { attribute: "major", values: [name] } }

// These are the bodies of submissions, apart from their dataset.
pub fn by_major() -> json.Writer { json.object().put("rows", "major") }

pub fn by_year() -> json.Writer { by_major().put("columns", "year") }

pub fn by_year_of(filters: [Filter]) -> json.Writer { by_year().put("filters", copy filters) }

pub fn the_juniors() -> json.Writer { by_major().put("filters", juniors) }

pub fn protected(take body: json.Writer) -> json.Writer { body.put("protect", true) }
