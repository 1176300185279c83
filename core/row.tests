import random

fn parcel_from(sender: Size, departs: Int, row: Row = Row.new()) -> Parcel {
  Parcel { leg: Leg { sender, receiver: 9, departs, arrives: departs }, row }
}

fn first_four(row: Row) -> List<Int> { List.filled_by(4, source => row.departure(source)) }

test "a parcel brings its own departure, and all that its sender had heard" {
  var relay = Row.new(), row = Row.new(), editions = Editions.new()
  expect relay.receive(parcel_from(2, 10), edit editions)
  expect row.receive(parcel_from(0, 20, relay), edit editions)
  expect first_four(row) == [20, no_time, 10, no_time]
}

test "old news doesn't replace newer news" {
  var relay = Row.new(), row = Row.new(), editions = Editions.new()
  expect relay.receive(parcel_from(2, 10), edit editions)
  expect row.receive(parcel_from(2, 15), edit editions)
  expect row.receive(parcel_from(0, 20, relay), edit editions)
  expect not row.receive(parcel_from(0, 19, relay), edit editions)
  expect first_four(row) == [20, no_time, 15, no_time]
}

test "a parcel doesn't carry what its sender hears after it has left" {
  var relay = Row.new(), row = Row.new(), editions = Editions.new()
  parcel = parcel_from(0, 20, relay)
  expect relay.receive(parcel_from(2, 21), edit editions)
  expect row.receive(parcel, edit editions)
  expect first_four(row) == [20, no_time, no_time, no_time]
}

// Members hear from many sources at once or from a few, pass that on, and start again empty.
test "rows of any size agree with plain lists" (seed: u32) {
  var rng = random.new(seed)
  sources = 4 + rng.below(if rng.below(2) == 0 { 600 } else { 9000 })
  nothing = List.filled(sources, no_time)
  var rows = List.filled(4, Row.new()), model = List.filled(4, nothing), editions = Editions.new()
  for time in 0..40 {
    (from, to) = (rng.below(4), rng.below(4))
    match rng.below(8) {
      0 => (rows[to], model[to]) = (Row.new(), nothing)
      1..=3 => for _ in 0..rng.below(if rng.below(2) == 0 { 5 } else { 400 }) {
        (source, departs) = (rng.below(sources), time - rng.below(10))
        expect rows[to].receive(parcel_from(source, departs), edit editions)
          == (departs > model[to][source])
        model[to][source] = max(model[to][source], departs)
      }
      else => {
        _ = rows[to].receive(parcel_from(from, time, rows[from]), edit editions)
        model[to] = List.filled_by(sources, source => max(model[from][source], model[to][source]))
        model[to][from] = time
      }
    }

    expect List.filled_by(sources, source => rows[to].departure(source)) == model[to]
  }
}
