// Of the times from 0 to 12, those at which a cleaning isn't allowed.
fn Usage.refused_times(self) -> List<Int> {
  List.filled_by(13, time => time).filter(time => not @allows_cleaning(time))
}

test "a member that nothing has reached can be cleaned at any time" {
  var usage = Usage {}
  usage.note_departure(5)
  expect usage.refused_times().is_empty() and not usage.holds_from_before(Int.max_value())
}

test "a cleaning can't come between an arrival and a departure, but it can tie with either" {
  var usage = Usage {}
  usage.note_arrival(2)
  usage.note_departure(5)
  expect usage.refused_times() == [3, 4]
  expect usage.holds_from_before(5) and not usage.holds_from_before(2)
}

test "a cleaning can't part two arrivals" {
  var usage = Usage {}
  usage.note_arrival(2)
  usage.note_arrival(5)
  expect usage.refused_times() == [3, 4, 5]
}

test "after a cleaning, only what had been passed on still rules out an earlier one" {
  var usage = Usage {}
  usage.note_arrival(1)
  usage.note_departure(4)
  usage.note_arrival(5)
  usage.note_cleaning()
  expect usage.refused_times() == [2, 3]

  usage.note_arrival(7)
  usage.note_departure(10)
  expect usage.refused_times() == [2, 3, 8, 9]

  // The gaps between those times aren't kept, since there's no end to them.
  usage.note_cleaning()
  expect usage.refused_times() == [2, 3, 4, 5, 6, 7, 8, 9]
}
