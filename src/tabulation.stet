// Builds a table, with its cells hidden, from a dataset's records and an analyst's definition.
import error
import json { Json }
import ./cross_tab { CrossTab, Placement, adds_up, belongs, is_ascending }
import ./disclosure { Reader, conceals }
import ./exposure { Exposure }
import ./groups { Group, group_by_cell, shown_as }
import ./population { Population }
import ./records { Label, Records, Student }
import ./suppression { Sheet, smallest_group }

// Keeps the students whose `attribute` is one of `values`.
pub data Filter is Json { attribute: Label, values: List<Label> }

pub type Filters = List<Filter> where it.size <= 100, "can't be more than 100"

// Names the attributes along a table's sides. With no `columns`, it has one column of everyone.
pub data Definition is Json { rows: Label, columns: Label? = none, filters: Filters = [] }

// A protected table keeps the exposures that its counts had as it was submitted.
pub data Built { sheet: Sheet, population: Population, exposures: List<Exposure>? = none }

pub fn Built.is_protected(self) -> Bool { @exposures is not none }

// What a Definition means, for the claims below.
spec fn value_of(records: Records, student: Student, attribute: Str) -> Str {
  student.values.get(records.attributes.find_where(it => it == attribute) else -1) else ""
}

spec fn passes(records: Records, filter: Filter, student: Student) -> Bool {
  any value in filter.values { value == value_of(records, student, filter.attribute) }
}

spec fn is_counted(records: Records, filters: [Filter], student: Student) -> Bool {
  every filter in filters { passes(records, filter, student) }
}

spec fn column_of(records: Records, definition: Definition, student: Student) -> Str {
  if definition.columns is some(attribute) { value_of(records, student, attribute) } else { "All" }
}

spec fn counted(records: Records, definition: Definition) -> List<Student> {
  records.students.filter(it => is_counted(records, definition.filters, it))
}

// What each of a table's cells and totals holds in truth, whether or not it's shown.
pub spec fn true_counts(
  records: Records,
  definition: Definition,
  rows: [Text],
  columns: [Text],
) -> List<List<Int>> {
  range_list(0, rows.size + 1).map(r => {
    range_list(0, columns.size + 1).map(c => {
      counted(records, definition).count(it => {
        belongs(rows, r, value_of(records, it, definition.rows))
          and belongs(columns, c, column_of(records, definition, it))
      })
    })
  })
}

fn position_of(records: Records, attribute: Str) -> Size {
  claim if succeeds {
    records.attributes.find_where(it => it == attribute) == some(result)
  }

  records.attributes.find_where(it => it == attribute)
    else fail error.bad_request("the dataset has no such attribute", code: "unknown_attribute")
}

// A Filter whose attribute has been looked up.
data Condition { attribute: Size, values: Set<Label> }

fn Condition.holds_for(self, student: Student) -> Bool { @values.has(student.values[@attribute]) }

// A value that nobody has is refused, since a misspelled one would silently leave students out.
fn condition_for(records: Records, filter: Filter) -> Condition {
  claim if succeeds { result.attribute < records.attributes.size }
  claim if succeeds {
    every student in records.students {
      result.holds_for(student) == passes(records, filter, student)
    }
  }

  attribute = position_of(records, filter.attribute)
  known = Set.of(records.students.map(student => student.values[attribute]))
  if not filter.values.all(value => known.has(value)) {
    fail error.bad_request("no student has one of a filter's values", code: "unknown_value")
  }

  Condition { attribute, values: Set.of(filter.values) }
}

fn selected(records: Records, filters: [Filter]) -> List<Student> {
  claim if succeeds {
    result == records.students.filter(it => is_counted(records, filters, it))
  }

  conditions = filters.map(filter => condition_for(records, filter))
  records.students.filter(student => conditions.all(it => it.holds_for(student)))
}

fn place(records: Records, definition: Definition, students: [Student]) -> List<Placement> {
  claim if succeeds {
    result.size == students.size and every at, student in students {
      result[at].row == value_of(records, student, definition.rows)
        and result[at].column == column_of(records, definition, student)
    }
  }

  if definition.columns == some(definition.rows) {
    fail error.bad_request("rows and columns have to differ", code: "same_attribute")
  }

  row = position_of(records, definition.rows)
  column = if definition.columns is some(name) { some(position_of(records, name)) } else { none }
  students.map(student => Placement {
    row: student.values[row],
    column: if column is some(at) { student.values[at] } else { "All" },
  })
}

// Whether `built` is the table that this definition makes of these records.
pub spec fn is_table_of(built: Built, records: Records, definition: Definition) -> Bool {
  opaque
  sheet = built.sheet
  (height, width) = (sheet.rows.size, sheet.columns.size)
  (students, truth) =
    (counted(records, definition), true_counts(records, definition, sheet.rows, sheet.columns))

  // No label comes twice, so each counted student has one row and one column.
  places_everyone = is_ascending(sheet.rows)
    and is_ascending(sheet.columns)
    and every student in students {
      sheet.rows.has(value_of(records, student, definition.rows))
        and sheet.columns.has(column_of(records, definition, student))
    }

  is_exact = every r in 0..=height {
    every c in 0..=width {
      if sheet.cells[r][c] is some(shown) { shown == truth[r][c] }
    }
  }

  hides_small_lines = every r in 0..=height {
    every c in 0..=width {
      if 1 <= truth[r][width] <= 4 or 1 <= truth[height][c] <= 4 { sheet.cells[r][c] is none }
    }
  }

  has_no_empty_line = (every r in 0..height { truth[r][width] > 0 })
    and (every c in 0..width { truth[height][c] > 0 })
  hides_nothing = every r in 0..=height {
    every c in 0..=width { sheet.cells[r][c] is not none }
  }

  reader = Reader { truth, exposures: built.exposures else [], height, width }
  has_small_count = any r in 0..=height {
    any c in 0..=width { 1 <= truth[r][c] <= 4 }
  }

  has_secret = built.exposures is not none and any r in 0..=height {
    any c in 0..=width { reader.must_not_learn(r, c) }
  }

  has_own_population = every number: Int {
    built.population.has(number) == students.any(it => it.number == number)
  }

  students.size >= 5
    and places_everyone
    and has_no_empty_line
    and adds_up(truth, height, width)
    and is_exact
    and hides_small_lines
    and conceals(sheet.cells, truth, height, width)
    and (built.exposures is none or reader.is_stopped_by(sheet.cells))
    and (has_small_count or has_secret or hides_nothing)
    and has_own_population
}

// Whether `tab` has the true counts of a table that may be built.
spec fn is_tally_of(tab: CrossTab, records: Records, definition: Definition) -> Bool {
  students = counted(records, definition)
  students.size >= 5
    and tab.counts == true_counts(records, definition, tab.rows, tab.columns)
    and is_ascending(tab.rows)
    and is_ascending(tab.columns)
    and every student in students {
      tab.rows.has(value_of(records, student, definition.rows))
        and tab.columns.has(column_of(records, definition, student))
    }
}

fn count(records: Records, definition: Definition, students: [Student]) -> CrossTab {
  proved require students == counted(records, definition)
  claim if succeeds { is_tally_of(result, records, definition) }

  placements = place(records, definition, students)

  // With every count hidden, the labels alone would still describe these few students.
  if students.size < smallest_group {
    fail error.new(422, "a table has to count at least 5 students", code: "too_few_students")
  }

  tab = cross_tab.tally(placements)
    else fail error.new(422, "a table can have at most 10,000 cells", code: "too_many_cells")

  spec truth = true_counts(records, definition, tab.rows, tab.columns)
  prove every r in 0..=tab.rows.size {
    every c in 0..=tab.columns.size { truth[r][c] == tab.counts[r][c] }
  }

  tab
}

// Whether `groups` has each of the sheet's cells and totals, row by row, with just its students.
pub spec fn are_groups_of(
  groups: [Group],
  sheet: Sheet,
  records: Records,
  definition: Definition,
) -> Bool {
  opaque
  width = sheet.columns.size + 1
  groups.size == (sheet.rows.size + 1) * width and every at, group in groups {
    group.is_at(sheet, at / width, at % width) and every number: Int {
      group.has(number) == counted(records, definition).any(it => {
        it.number == number
          and belongs(sheet.rows, at / width, value_of(records, it, definition.rows))
          and belongs(sheet.columns, at % width, column_of(records, definition, it))
      })
    }
  }
}

fn group_students(
  sheet: Sheet,
  records: Records,
  definition: Definition,
  students: [Student],
) -> List<Group> {
  proved require students == counted(records, definition)
  claim if succeeds { are_groups_of(result, sheet, records, definition) }

  group_by_cell(sheet, place(records, definition, students), students.map(it => it.number))
}

// Works out the groups of a table that was saved without them.
pub fn rebuild_groups(sheet: Sheet, records: Records, definition: Definition) -> List<Group> {
  claim if succeeds { are_groups_of(result, sheet, records, definition) }

  group_students(sheet, records, definition, selected(records, definition.filters))
}

// A table with what it was built from, so that it can't be saved as that of anything else.
pub type Tabulated {
  pub readonly records: Frozen<Records>,
  pub readonly definition: Definition,
  pub readonly built: Frozen<Built>,
  pub readonly groups: Frozen<List<Group>>,
  tab: Frozen<CrossTab>,
}
  claim is_table_of(@built, @records, @definition)
  claim are_groups_of(@groups.value, @built.sheet, @records, @definition)
  claim is_tally_of(@tab, @records, @definition)
  claim @built.sheet.rows == @tab.rows and @built.sheet.columns == @tab.columns

pub fn Tabulated.new(take records: Frozen<Records>, take definition: Definition) -> Tabulated {
  students = selected(records, definition.filters)
  tab = Frozen.of(count(records, definition, students))
  population = Population(students.map(it => it.number))
  built = Frozen.of(Built { sheet: suppression.suppress(tab), population })
  groups = Frozen.of(group_students(built.sheet, records, definition, students))
  Tabulated { records, definition, built, groups, tab }
}

// Returns the same table, with its cells hidden against what the releases tell of them.
pub fn Tabulated.protect_against(self, take exposures: List<Exposure>) -> Tabulated {
  claim result.built.exposures == some(old exposures)
  claim result.groups.size == @groups.size
    and every at, it in result.groups.value { it.population() == @groups[at].population() }

  sheet = suppression.protect(@tab, exposures)
  groups = Frozen.of(shown_as(@groups.value, sheet))
  Tabulated { ..self, built: Frozen.of(Built { ..@built.value, sheet, exposures }), groups }
}
