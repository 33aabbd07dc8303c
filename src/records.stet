// A dataset's records of students. No route sends them back.
import error
import json { Json }
import server/store

pub type Label = Text where it.size <= 200 and not it.is_blank(), "must be 1 to 200 bytes"

// `values` has one value for each of the dataset's attributes, in their order.
pub data Student is Json { number: Int, values: List<Label> }

pub type Records { pub readonly attributes: List<Label>, pub readonly students: List<Student> }
  claim every student in @students { student.values.size == @attributes.size }

pub Records is store.Row
pub Records is Equal

// The messages are logged, so they give a record's position and nothing that's in it.
pub fn Records.new(take attributes: List<Label>, take students: List<Student>) -> Records {
  // Nobody is in a dataset twice, so a count of records is a count of students.
  claim if succeeds {
    every j in 0..result.students.size {
      every i in 0..j { result.students[i].number != result.students[j].number }
    }
  }

  claim if succeeds {
    result.attributes == old attributes and result.students == old students
  }

  error.check(not attributes.is_empty(), "a dataset needs an attribute")
  error.check(Set.of(attributes).size == attributes.size, "an attribute is listed twice")
  var numbers = Set<Int>()
  for at, student in students {
    if student.values.size != attributes.size {
      fail error.bad_request("students[{at}] needs one value for each attribute")
    }

    // One student who was counted five times would pass for a group.
    if numbers.has(student.number) {
      fail error.bad_request("students[{at}] has the number of an earlier student")
    }

    numbers.add(student.number)
  }

  Records { attributes, students }
}
