import random

// For each member, the members that it has heard from after crossing the legs once, in order.
fn heard_after(legs: [Leg], members: Size) -> List<Set<Int>> {
  var heard = List.filled_by(members, member => Set.of([member]))
  for leg in legs { heard[leg.receiver].add_all(heard[leg.sender]) }
  heard
}

test "one pass along the route leaves no leg with any news" (seed: u32) {
  var rng = random.new(seed)
  members = 1 + rng.below(20)
  legs = List.filled_by(rng.below(40), _ => {
    Leg { sender: rng.below(members), receiver: rng.below(members), departs: 0, arrives: 0 }
  })

  positions = route(legs)
  heard = heard_after(positions.map(position => legs[position]), members)
  expect legs.all(leg => heard[leg.receiver].has_all(heard[leg.sender]))
  expect positions.size <= 2 * legs.size
}
