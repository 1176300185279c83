// Hears from a source of its own. They're too far apart to have slots.
fn Layers.hear(edit self, n: Size) -> Bool {
  @merge(Layers.new(), Entry { source: 10 * n, departure: n })
}

test "a large row's bulk only changes once several pieces of news have gathered" {
  var layers = Layers.new(), moves = 0
  for n in 0..2000 { _ = layers.hear(n) }
  for n in 2000..2100 {
    before = layers
    expect layers.hear(n) and not layers.hear(n) and not layers.hear(0)
    if layers.bulk != before.bulk { moves += 1 }
  }

  expect 0 < moves <= 100 / 8
}
