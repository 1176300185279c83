import ./leg { Leg }
import ./row { Parcel }

// Each pair is a source and its departure. The row is too small to have an edition.
fn row_of(departures: [(Size, Int)]) -> Row {
  var row = Row.new(), editions = Editions.new()
  for (sender, departs) in departures {
    leg = Leg { sender, receiver: 9, departs, arrives: departs }
    _ = row.receive(Parcel { leg, row: Row.new() }, edit editions)
  }

  row
}

test "a member's cleanings share one row, which has the latest departure from each source" {
  var washed = Washed.new(), editions = Editions.new()
  washed.add(9, row_of([(0, 5), (1, 5), (500, 5)]), edit editions)
  washed.add(9, row_of([(0, 4), (1, 6), (2, 7)]), edit editions)
  washed.add(9, Row.new(), edit editions)
  expect [0, 1, 2, 3, 500].map(source => washed.departure(source, 9)) == [5, 6, 7, no_time, 5]
  expect washed.departure(0, 8) == no_time and washed.rows.size == 1
}

test "a later cleaning doesn't change a row that's still in transit" {
  var washed = Washed.new(), editions = Editions.new()
  in_transit = row_of([(0, 5)])
  washed.add(9, in_transit, edit editions)
  washed.add(9, row_of([(0, 6)]), edit editions)
  expect in_transit.departure(0) == 5 and washed.departure(0, 9) == 6
}
