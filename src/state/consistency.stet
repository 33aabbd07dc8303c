// What's true of all the stored rows together. A new server starts out so, and `State.rules` proves
// that every change keeps it so. A table stands until it's rejected.
part of state

pub spec fn State.is_consistent(self) -> Bool {
  @tables_match_records()
    and @tables_match_requests()
    and @has_one_table_each()
    and @has_promised_tables()
}

pub proof fn new_state_is_consistent() { claim State {}.is_consistent() }

// Each table's counts, population and groups are what its own definition makes of its own dataset.
// Counting again would take too long for a write, so this is proved and never checked.
spec fn State.tables_match_records(self) -> Bool {
  every id: Text {
    if @tables.row(id) is some(table) {
      @records.row(table.dataset) is some(records)
        and is_table_of(table.built, records, table.definition)
        and @groups.row(id) is some(groups)
        and are_groups_of(groups.value, table.built.sheet, records, table.definition)
    }
  }
}

// Each table answers a request of its requester's. That's in review while the table is pending, and
// released once the table is.
spec fn State.tables_match_requests(self) -> Bool {
  every id: Text {
    if @tables.row(id) is some(table) {
      @inquiries.row(table.request) is some(inquiry)
        and inquiry.requester == table.requester
        and (if table.officer_signature is not none { inquiry.status is :released })
        and (if table.officer_signature is none and table.rejection is none {
          inquiry.status is :in_review
        })
    }
  }
}

spec fn State.stands_for(self, id: Text, request: Text) -> Bool {
  @tables.row(id) is some(table) and table.request == request and table.rejection is none
}

// No request has two tables standing, so it has one in review at a time, and at most one release.
spec fn State.has_one_table_each(self) -> Bool {
  every id: Text {
    every other: Text {
      if @tables.row(id) is some(table)
          and table.rejection is none
          and @stands_for(other, table.request) {
        other == id
      }
    }
  }
}

// A request that's in review or released has a table standing.
spec fn State.has_promised_tables(self) -> Bool {
  every request: Text {
    if @inquiries.row(request) is some(inquiry) and inquiry.status is :in_review | :released {
      any id: Text { @stands_for(id, request) }
    }
  }
}
