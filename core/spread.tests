// The sizes here are written out, so that raising `few_legs` can't raise them too.

import random

fn leg_between(sender: Size, receiver: Size) -> Leg {
  Leg { sender, receiver, departs: 0, arrives: 0 }
}

// The last hop comes first, so each pass over these legs takes news only one hop further.
fn backward_line(hops: Size) -> List<Leg> {
  List.filled_by(hops, n => leg_between(n, n + 1)).reversed()
}

fn passes_over(legs: [Leg], members: Size) -> Int {
  var rows = List.filled(members, Row.new()), editions = Editions.new()
  spread(
    edit rows,
    edit editions,
    legs,
    0,
    proof_only(History { chaining: :any_hops, legs, cleanings: [] }),
  )
}

test "without a route, a line takes a pass for each hop, and one to see that it's done" {
  expect passes_over(backward_line(5), members: 6) == 6
}

test "a long line takes one pass" {
  hops = each(17, 300)
  expect passes_over(backward_line(hops), members: hops + 1) == 1
}

test "any busy instant takes one pass" (seed: u32) {
  var rng = random.new(seed)
  members = 2 + rng.below(40)
  legs =
    List.filled_by(17 + rng.below(60), _ => leg_between(rng.below(members), rng.below(members)))
  expect passes_over(legs, members) == 1
}
