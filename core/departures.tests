import random

fn heard_from(sources: [Size]) -> Departures {
  var departures = Departures.new()
  for source in sources {
    departures.merge(Departures.new(), Entry { source, departure: 1 })
  }

  departures
}

test "a far source takes no slots" {
  departures = heard_from([0, 1, 199_999])
  expect departures.dense.size == 2 and departures.sparse.size == 1
  expect departures.get(1) == 1 and departures.get(199_999) == 1 and departures.get(2) == no_time
}

test "sources that are close together all get slots, in any order" (seed: u32) {
  var rng = random.new(seed), sources = List.filled_by(40, source => Size(source))
  rng.shuffle(edit sources)
  departures = heard_from(sources)
  expect departures.dense.size == 40 and departures.sparse.is_empty()
}

test "any mix of slots and entries agrees with a plain list" (seed: u32) {
  var rng = random.new(seed)
  sources = 1 + rng.below(60)
  var rows = List.filled(4, Departures.new()), model = List.filled(4, List.filled(sources, no_time))
  for _ in 0..40 {
    (from, to) = (rng.below(4), rng.below(4))
    extra = Entry { source: rng.below(1 + rng.below(sources)), departure: rng.below(3) }
    expected = List.filled_by(sources, source => max(model[from][source], model[to][source]))
    expect rows[from].has_news_for(rows[to]) == (expected != model[to])

    rows[to].merge(rows[from], extra)
    model[to] = expected
    model[to][extra.source] = max(model[to][extra.source], extra.departure)
    expect List.filled_by(sources, source => rows[to].get(source)) == model[to]
  }
}
