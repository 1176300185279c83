fn parcel_from(sender: Size, departs: Int, row: Row = Row.new()) -> Parcel {
  Parcel { leg: Leg { sender, receiver: 9, departs, arrives: departs }, row }
}

fn first_four(row: Row) -> List<Int> { List.filled_by(4, source => row.departure(source)) }

test "a parcel brings its own departure, and all that its sender had heard" {
  var relay = Row.new(), row = Row.new()
  expect relay.receive(parcel_from(2, 10))
  expect row.receive(parcel_from(0, 20, relay))
  expect first_four(row) == [20, no_time, 10, no_time]
}

test "old news doesn't replace newer news" {
  var relay = Row.new(), row = Row.new()
  expect relay.receive(parcel_from(2, 10))
  expect row.receive(parcel_from(2, 15))
  expect row.receive(parcel_from(0, 20, relay))
  expect not row.receive(parcel_from(0, 19, relay))
  expect first_four(row) == [20, no_time, 15, no_time]
}

test "a parcel doesn't carry what its sender hears after it has left" {
  var relay = Row.new(), row = Row.new()
  parcel = parcel_from(0, 20, relay)
  expect relay.receive(parcel_from(2, 21))
  expect row.receive(parcel)
  expect first_four(row) == [20, no_time, no_time, no_time]
}
