// There are few sources and times, so that two lists often share them.
type Source = Int where 0 <= it < 12
type Time = Int where -1 <= it <= 2

fn entries_of(departures: Map<Source, Time>) -> List<Entry> {
  departures
    .map((source, departure) => Entry { source, departure })
    .sorted_by(entry => entry.source)
}

test "merging agrees with a Map" (heard: List<(Source, Time)>, told: List<(Source, Time)>) {
  var model = Map.of_pairs(heard)
  var known = entries_of(model)
  before = known
  sent = entries_of(Map.of_pairs(told))
  for source, departure in Map.of_pairs(told) {
    model[source] = max(departure, model.get(source) else departure)
  }

  keep_later(edit known, sent)
  expect known == entries_of(model)
  expect has_news(sent, before) == (known != before)
  expect not has_news(sent, known)
  for source in 0..12 {
    expect departure_in(known, source) == (model.get(source) else no_time)
  }
}
