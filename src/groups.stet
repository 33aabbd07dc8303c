// The students behind each of a table's counts. This file makes those groups, and its parts compare
// them with a release's, since no other module may see who is in one.
part groups/clashes, groups/leftovers, groups/index
part groups/near_counts, groups/exposing, groups/giveaways

import json { Json }
import server/store
import ./cross_tab { Placement, belongs }
import ./exposure { Exposure }
import ./population {
  Population, difference, first_of_remainder, is_split, small_difference, smallest_difference,
  splits_into,
}
import ./suppression { Sheet }

// Where a count is in its table. A total has no label on the side that it adds up.
pub data Cell { row: Text?, column: Text? }
pub Cell is Json { writes_null = true }

// The students of one cell or total. They're private, since they'd tell a hidden count.
pub type Group { pub readonly cell: Cell, is_shown: Bool, students: Population }
pub Group is store.Row

pub spec fn Group.has(self, number: Int) -> Bool { @students.has(number) }

pub spec fn Group.population(self) -> Population { @students }

pub spec fn Group.shows(self) -> Bool { @is_shown }

// Whether this is the group of the count in row `r` and column `c`, as far as the sheet can tell.
pub spec fn Group.is_at(self, sheet: Sheet, r: Int, c: Int) -> Bool {
  0 <= r <= sheet.rows.size
    and 0 <= c <= sheet.columns.size
    and @cell.row == sheet.rows.get(r)
    and @cell.column == sheet.columns.get(c)
    and @is_shown == (sheet.cells[r][c] is not none)
}

spec fn Cell.holds(self, student: Placement) -> Bool {
  (@row is none or @row == student.row) and (@column is none or @column == student.column)
}

// Returns the numbers of the students in each cell and total that has any.
fn members_by_cell(students: [Placement], numbers: [Int]) -> Map<Cell, List<Int>> {
  require students.size == numbers.size
  claim every cell: Cell {
    every number: Int {
      (result.get(cell) is some(members) and members.has(number))
        == any at in 0..students.size { numbers[at] == number and cell.holds(students[at]) }
    }
  }

  var members = Map<Cell, List<Int>>()
  for at, student in students {
    (row, column) = (student.row, student.column)
    members.get_or_insert(Cell { row, column }, []).push(numbers[at])
    members.get_or_insert(Cell { row, column: none }, []).push(numbers[at])
    members.get_or_insert(Cell { row: none, column }, []).push(numbers[at])
    members.get_or_insert(Cell { row: none, column: none }, []).push(numbers[at])
  }

  members
}

// Returns a group for each of the sheet's counts, row by row. `numbers` has each student's number.
pub fn group_by_cell(sheet: Sheet, students: [Placement], numbers: [Int]) -> List<Group> {
  require students.size == numbers.size
  claim result.size == (sheet.rows.size + 1) * (sheet.columns.size + 1)
  claim every at, group in result {
    (r, c) = (at / (sheet.columns.size + 1), at % (sheet.columns.size + 1))
    group.is_at(sheet, r, c) and every number: Int {
      group.has(number) == any i in 0..students.size {
        numbers[i] == number
          and belongs(sheet.rows, r, students[i].row)
          and belongs(sheet.columns, c, students[i].column)
      }
    }
  }

  members = members_by_cell(students, numbers)
  width = sheet.columns.size + 1
  List.filled_by((sheet.rows.size + 1) * width, at => {
    (r, c) = (at / width, at % width)
    cell = Cell { row: sheet.rows.get(r), column: sheet.columns.get(c) }
    students_in_cell = Population(members.get(cell) else [])
    Group { cell, is_shown: sheet.cells[r][c] is not none, students: students_in_cell }
  })
}

// Returns the same groups, for a sheet that hides other counts of their table.
pub fn shown_as(groups: [Group], sheet: Sheet) -> List<Group> {
  claim result.size == groups.size and every at, group in result {
    (r, c) = (at / (sheet.columns.size + 1), at % (sheet.columns.size + 1))
    r <= sheet.rows.size
      and group == Group { ..groups[at], is_shown: sheet.cells[r][c] is not none }
  }

  width = sheet.columns.size + 1
  List.filled_by(groups.size, at => {
    Group { ..groups[at], is_shown: sheet.cells[at / width][at % width] is not none }
  })
}
