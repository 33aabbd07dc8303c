// Drawn datasets and tables for the plain models, with the students behind each count. The students
// have three attributes, each of which is "0" or "1".
import json
import server/scenarios { Reply }
import /src/groups { Cell }
import /src/records { Student }
import /src/tabulation { Filter }
import ./reading { sheet_in }
import ./samples { Class, students_in }

pub type Attribute = a | b | c
pub type Bit = Int where 0 <= it <= 1
pub type Headcount = Int where 0 <= it <= 8

pub data Draft {
  rows: Attribute,
  columns: Attribute?,
  only: (Attribute, Bit)?,
  protect: Bool = false,
}

// The first and the last kind are large, so that every table counts enough students.
pub fn students_of_each_kind(headcounts: [Headcount]) -> List<Student> {
  students_in(List.filled_by<Class>(headcounts.size, kind => {
    extra = if kind is 0 | 7 { 9 } else { 0 }
    (["{kind / 4}", "{kind / 2 % 2}", "{kind % 2}"], headcounts[kind] + extra)
  }))
}

pub fn Draft.body(self) -> json.Writer {
  var body = json.object().put("rows", @rows.name).put("protect", @protect)
  if @columns is some(columns) and columns != @rows { body = body.put("columns", columns.name) }
  if @only is some((attribute, bit)) {
    body = body.put("filters", [Filter { attribute: attribute.name, values: ["{bit}"] }])
  }

  body
}

// A cell or a total, and the numbers of its students.
pub data Figure { cell: Cell, shown: Int?, students: Set<Int> }

pub fn Draft.figures(self, students: [Student], reply: Reply) -> List<Figure> {
  sheet = sheet_in(reply)
  var figures = List<Figure>()
  for r, line in sheet.lines() {
    for c, shown in line {
      (row, column) = (sheet.rows.get(r)?.label, sheet.columns.get(c))
      inside = students.filter(it => {
        if @only is some((attribute, bit)) and it.values[Int(attribute)] != "{bit}" { return false }
        (row is none or row == it.values[Int(@rows)])
          and (column is none | some("All") or column == it.values[Int(@columns else @rows)])
      })

      numbers = Set.of(inside.map(it => it.number))
      figures.push(Figure { cell: Cell { row, column }, shown, students: numbers })
    }
  }

  figures
}
