fn bulk_of(sources: [Size], edit editions: Editions) -> Bulk {
  var departures = Departures.new()
  for source in sources {
    departures.merge(Departures.new(), Entry { source, departure: 1 })
  }

  Bulk.new(Frozen.of(departures), edit editions)
}

fn union(first: Bulk, second: Bulk, edit editions: Editions) -> Bulk {
  var bulk = first.borrowed()
  bulk.borrow(second, edit editions)
  bulk
}

test "the union of two editions is only made once, in either order" {
  var editions = Editions.new()
  a = bulk_of([1, 2], edit editions)
  b = bulk_of([2, 30], edit editions)
  both = union(a, b, edit editions)
  expect [1, 2, 30].all(source => both.departures.get(source) == 1)
  expect union(a, b, edit editions).edition == both.edition
  expect union(b, a, edit editions).edition == both.edition and editions.count == 3
}

test "an edition that has all of another is their union" {
  var editions = Editions.new()
  part = bulk_of([1], edit editions)
  whole = bulk_of([1, 2], edit editions)
  expect union(part, whole, edit editions).edition == whole.edition
  expect union(whole, part, edit editions).edition == whole.edition
}

test "only the last few unions are kept" {
  var editions = Editions.new()
  first = bulk_of([0], edit editions)
  for source in 1..100 {
    _ = union(first, bulk_of([source], edit editions), edit editions)
  }

  expect editions.unions.size == 16
}
