// Each leg is (sender, receiver, departs, arrives), among four members.
fn fold_of(legs: [(Size, Size, Int, Int)], chaining: Chaining) -> Fold {
  var fold = Fold.new(chaining)
  for _ in 0..4 { fold.add_member() }
  for (sender, receiver, departs, arrives) in legs {
    fold.add(Leg { sender, receiver, departs, arrives })
  }

  fold
}

test "news follows legs only in the order that they happened" {
  var fold = fold_of([(1, 2, 20, 20), (2, 3, 15, 15), (0, 1, 10, 10)], each(Chaining.all))
  fold.advance_to(30)
  expect fold.snapshot().departure(0, 2) == 10 and fold.snapshot().departure(1, 2) == 20
  expect fold.snapshot().departure(0, 3) == no_time and fold.snapshot().departure(2, 0) == no_time
  expect fold.snapshot().departure(0, 0) == 30
}

test "a parcel counts from the instant that it arrives" {
  var fold = fold_of([(0, 1, 10, 15), (1, 2, 14, 14), (1, 3, 15, 15)], each(Chaining.all))
  fold.advance_to(14)
  expect fold.snapshot().departure(0, 1) == no_time
  fold.advance_to(15)
  expect fold.snapshot().departure(0, 1) == 10 and fold.snapshot().departure(0, 3) == 10
  expect fold.snapshot().departure(0, 2) == no_time
}

test "a slow parcel doesn't undo the one that overtook it" {
  var fold = fold_of([(0, 1, 10, 50), (0, 1, 20, 21)], each(Chaining.all))
  fold.advance_to(50)
  expect fold.snapshot().departure(0, 1) == 20
}

test "the clock never goes back" {
  var fold = fold_of([(0, 1, 10, 10)], each(Chaining.all))
  fold.advance_to(10)
  fold.advance_to(5)
  expect fold.now == 10 and fold.snapshot().departure(0, 1) == 10
}

test "nothing is kept for a leg once it has arrived" {
  var fold = fold_of([(0, 1, 10, 12), (1, 2, 11, 11)], each(Chaining.all))
  fold.advance_to(12)
  expect fold.queues.waiting.is_empty() and fold.queues.in_transit.is_empty()
}

test "legs at one instant chain only under :any_hops" {
  chaining = each(Chaining.all)
  var fold = fold_of([(2, 3, 10, 10), (1, 2, 10, 10), (0, 1, 10, 10)], chaining)
  fold.advance_to(10)
  expect fold.snapshot().departure(0, 1) == 10 and fold.snapshot().departure(2, 3) == 10
  expect fold.snapshot().departure(0, 3) == if chaining == :any_hops { 10 } else { no_time }
}

test "a slow leg takes along what its sender hears at the same instant only under :any_hops" {
  chaining = each(Chaining.all)
  var fold = fold_of([(1, 2, 10, 15), (0, 1, 10, 10)], chaining)
  fold.advance_to(15)
  expect fold.snapshot().departure(0, 2) == if chaining == :any_hops { 10 } else { no_time }
}
