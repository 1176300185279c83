// Each leg is (sender, receiver, departs, arrives), among four members.
fn fold_of(legs: [(Size, Size, Int, Int)], chaining: Chaining) -> Fold {
  var fold = Fold.new(chaining)
  for _ in 0..4 { fold.add_member() }
  for (sender, receiver, departs, arrives) in legs {
    fold.add(Leg { sender, receiver, departs, arrives })
  }

  fold
}

fn Fold.reached(self, source: Size, listener: Size) -> Int {
  @snapshot().departure(source, listener, :ever_reached)
}

fn Fold.held(self, source: Size, listener: Size) -> Int {
  @snapshot().departure(source, listener, :still_held)
}

test "news follows legs only in the order that they happened" {
  var fold = fold_of([(1, 2, 20, 20), (2, 3, 15, 15), (0, 1, 10, 10)], each(Chaining.all))
  fold.advance_to(30)
  expect fold.reached(0, 2) == 10 and fold.reached(1, 2) == 20
  expect fold.reached(0, 3) == no_time and fold.reached(2, 0) == no_time
  expect fold.reached(0, 0) == 30
}

test "a parcel counts from the instant that it arrives" {
  var fold = fold_of([(0, 1, 10, 15), (1, 2, 14, 14), (1, 3, 15, 15)], each(Chaining.all))
  fold.advance_to(14)
  expect fold.reached(0, 1) == no_time
  fold.advance_to(15)
  expect fold.reached(0, 1) == 10 and fold.reached(0, 3) == 10
  expect fold.reached(0, 2) == no_time
}

test "a slow parcel doesn't undo the one that overtook it" {
  var fold = fold_of([(0, 1, 10, 50), (0, 1, 20, 21)], each(Chaining.all))
  fold.advance_to(50)
  expect fold.reached(0, 1) == 20
}

test "the clock never goes back" {
  var fold = fold_of([(0, 1, 10, 10)], each(Chaining.all))
  fold.advance_to(10)
  fold.advance_to(5)
  expect fold.now == 10 and fold.reached(0, 1) == 10
}

test "nothing is kept for a leg once it has arrived" {
  var fold = fold_of([(0, 1, 10, 12), (1, 2, 11, 11)], each(Chaining.all))
  fold.advance_to(12)
  expect fold.ledger.queues.waiting.is_empty() and fold.ledger.queues.in_transit.is_empty()
}

test "legs at one instant chain only under :any_hops" {
  chaining = each(Chaining.all)
  var fold = fold_of([(2, 3, 10, 10), (1, 2, 10, 10), (0, 1, 10, 10)], chaining)
  fold.advance_to(10)
  expect fold.reached(0, 1) == 10 and fold.reached(2, 3) == 10
  expect fold.reached(0, 3) == if chaining == :any_hops { 10 } else { no_time }
}

test "a slow leg takes along what its sender hears at the same instant only under :any_hops" {
  chaining = each(Chaining.all)
  var fold = fold_of([(1, 2, 10, 15), (0, 1, 10, 10)], chaining)
  fold.advance_to(15)
  expect fold.reached(0, 2) == if chaining == :any_hops { 10 } else { no_time }
}

test "a cleaned member doesn't hold or pass on what it had, though it was reached" {
  var fold = fold_of([(0, 1, 10, 10), (1, 2, 12, 12)], each(Chaining.all))
  fold.clean(Cleaning { member: 1, at: 11 })
  fold.advance_to(12)
  expect fold.held(0, 1) == no_time and fold.reached(0, 1) == 10
  expect fold.reached(0, 2) == no_time and fold.held(1, 2) == 12
  expect fold.held(1, 1) == 12 and fold.ledger.queues.cleanings.is_empty()
}

test "a leg that leaves at the instant of a cleaning carries what its sender had" {
  var fold = fold_of([(0, 1, 10, 10), (1, 2, 11, each(11, 15))], each(Chaining.all))
  fold.clean(Cleaning { member: 1, at: 11 })
  fold.advance_to(15)
  expect fold.held(0, 1) == no_time and fold.held(0, 2) == 10
}

test "what arrives at the instant of a cleaning stays, even if it wasn't news" {
  arrives = each(19, 20)
  var fold =
    fold_of([(0, 2, 1, 1), (0, 1, 5, 5), (2, 1, each(10, arrives), arrives)], each(Chaining.all))
  fold.clean(Cleaning { member: 1, at: 20 })
  fold.advance_to(20)
  expect fold.held(0, 1) == if arrives == 20 { 1 } else { no_time }
  expect fold.reached(0, 1) == 5
}

// Of the times from 0 to the clock, those at which the member can't be cleaned late.
fn Fold.refused_times(self, member: Size) -> List<Int> {
  List.filled_by(@now + 1, at => at).filter(at => not @can_clean_late(Cleaning { member, at }))
}

test "a leg counts as a use once it has left, and again once it has arrived" {
  var fold = fold_of([(0, 1, each(1, 2), 2), (1, 2, 5, 20), (3, 1, 6, 8)], each(Chaining.all))
  fold.advance_to(4)
  expect fold.refused_times(1).is_empty()
  fold.advance_to(7)
  expect fold.refused_times(1) == [3, 4]
  fold.advance_to(10)
  expect fold.refused_times(1) == [3, 4, 5, 6, 7, 8]
  expect fold.refused_times(0).is_empty() and fold.refused_times(2).is_empty()
}

test "what arrives at the instant of a cleaning counts as a use after it" {
  var fold = fold_of([(0, 1, 1, 1), (2, 1, each(3, 4), 4), (1, 3, 7, 7)], each(Chaining.all))
  fold.clean(Cleaning { member: 1, at: 4 })
  fold.advance_to(10)
  expect fold.refused_times(1) == [5, 6]
}
