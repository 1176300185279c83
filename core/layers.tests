// Hears from a source of its own. They're too far apart to have slots.
fn Layers.hear(edit self, n: Size, edit editions: Editions) -> Bool {
  @merge(Layers.new(), Entry { source: 10 * n, departure: n }, edit editions)
}

fn large_layers(edit editions: Editions) -> Layers {
  var layers = Layers.new()
  for n in 0..2000 { _ = layers.hear(n, edit editions) }
  layers
}

test "a large row's bulk only changes once several pieces of news have gathered" {
  var editions = Editions.new(), moves = 0
  var layers = large_layers(edit editions)
  for n in 2000..2100 {
    before = layers
    expect layers.hear(n, edit editions)
    expect not layers.hear(n, edit editions) and not layers.hear(0, edit editions)
    if layers.bulk?.edition != before.bulk?.edition { moves += 1 }
  }

  expect 0 < moves <= 100 / 8
}

test "a listener has seen each edition that it's been sent, and two that tell each other settle" {
  var editions = Editions.new()
  var depot = large_layers(edit editions), plant = Layers.new()
  for n in 2000..2100 {
    expect depot.hear(n, edit editions) and plant.merge(depot, none, edit editions)
    expect plant.has_seen(depot.bulk?.edition else panic("the depot is large"))

    before = depot.bulk?.edition
    expect not depot.merge(plant, none, edit editions) and depot.bulk?.edition == before
    expect plant.get(10 * n) == n
  }
}
