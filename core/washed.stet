// What cleanings have washed out of each member. It can't be passed on, but it still shows who was
// ever reached.

must only panic explicitly

import ./bulk { Editions }
import ./leg { no_time }
import ./row { Row, rows_still_agree }

// What each member could still hold, and what it has lost to cleanings.
pub data Rows { held: List<Row>, washed: Washed }

// A member has no row here until it's cleaned, and then has one however often that happens.
pub type Washed { rows: Map<Size, Row> }

pub spec fn Washed.agrees_with(self, editions: Editions) -> Bool {
  every _, row in @rows { row.agrees_with(editions) }
}

pub fn Washed.new() -> Washed {
  claim every editions: Editions { result.agrees_with(editions) }
  claim every listener: Size {
    every source: Size { result.departure(source, listener) == no_time }
  }

  Washed { rows: Map() }
}

// The latest departure from the source that the listener held when it was cleaned, or no_time.
pub fn Washed.departure(self, source: Size, listener: Size) -> Int {
  if @rows.get(listener) is some(row) { row.departure(source) } else { no_time }
}

// Takes in the row that a member held when it was cleaned.
pub fn Washed.add(edit self, member: Size, take held: Row, edit editions: Editions) {
  proved require @agrees_with(editions), held.agrees_with(editions)
  claim @agrees_with(editions) and rows_still_agree(old editions, editions)
  claim every listener: Size {
    every source: Size {
      before = (old self).departure(source, listener)
      @departure(source, listener)
        == if listener == member { max(before, held.departure(source)) } else { before }
    }
  }

  if edit @rows.get(member) is some(row) {
    row.merge(held, edit editions)
  } else {
    @rows[member] = held
  }
}
