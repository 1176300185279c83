// What the answers mean: time-respecting chains of legs, as SPEC.md describes them. The claims are
// written in these terms. None of this is compiled, and it calls none of the code that it judges.

import ./leg { Chaining, Leg }

// Every leg that has been added, whether or not it has departed yet.
pub spec data History { chaining: Chaining, legs: List<Leg> }

pub spec data Chain { legs: List<Leg> }

pub spec fn can_follow(chaining: Chaining, earlier: Leg, later: Leg) -> Bool {
  earlier.receiver == later.sender
    and earlier.arrives <= later.departs
    and (chaining == :any_hops or earlier.departs < later.departs)
}

pub spec fn History.allows(self, chain: Chain) -> Bool {
  chain.legs.size > 0
    and (every leg in chain.legs { @legs.has(leg) })
    and every i in 1..chain.legs.size { can_follow(@chaining, chain.legs[i - 1], chain.legs[i]) }
}

// Whether some chain leaves the source at `departure`, and ends with the leg `last`.
pub spec fn History.carries(self, source: Size, departure: Int, last: Leg) -> Bool {
  opaque

  any chain: Chain {
    @allows(chain)
      and chain.legs[0].sender == source
      and chain.legs[0].departs == departure
      and chain.legs[chain.legs.size - 1] == last
  }
}

// Whether some chain leaves the source at `departure`, and gets to the listener by `time`.
pub spec fn History.reaches(self, source: Size, departure: Int, listener: Size, time: Int) -> Bool {
  any last in @legs {
    last.receiver == listener and last.arrives <= time and @carries(source, departure, last)
  }
}

pub spec fn History.with_leg(self, leg: Leg) -> History { History { ..self, legs: @legs + [leg] } }

pub proof fn chain_is_carried(history: History, chain: Chain) {
  require history.allows(chain)
  claim history.carries(
    chain.legs[0].sender,
    chain.legs[0].departs,
    chain.legs[chain.legs.size - 1],
  )
}

pub proof fn leg_carries_its_own(history: History, leg: Leg) {
  require history.legs.has(leg)
  claim history.carries(leg.sender, leg.departs, leg)

  chain_is_carried(history, Chain { legs: [leg] })
}

pub proof fn next_leg_carries(
  history: History,
  source: Size,
  departure: Int,
  last: Leg,
  next: Leg,
) {
  require history.carries(source, departure, last)
  require history.legs.has(next), can_follow(history.chaining, last, next)
  claim history.carries(source, departure, next)

  prove every chain: Chain {
    if history.allows(chain) and chain.legs[chain.legs.size - 1] == last {
      history.carries(chain.legs[0].sender, chain.legs[0].departs, next)
    }
  } by {
    chain_is_carried(history, Chain { legs: chain.legs + [next] })
  }
}

// A chain's times never go back.
pub proof fn chain_is_in_order(history: History, chain: Chain) {
  require history.allows(chain)
  claim every leg in chain.legs { leg.departs <= chain.legs[chain.legs.size - 1].departs }
  decreases chain.legs.size

  if chain.legs.size > 1 {
    chain_is_in_order(history, Chain { legs: chain.legs[..chain.legs.size - 1] })
  }
}

// A new leg makes no difference to what the legs that depart before it carry.
pub proof fn later_leg_changes_nothing(
  history: History,
  later: Leg,
  source: Size,
  departure: Int,
  last: Leg,
) {
  require last.departs < later.departs
  claim history.with_leg(later).carries(source, departure, last)
    == history.carries(source, departure, last)

  // A chain that ends with `last` can't have the later leg in it.
  prove every chain: Chain {
    if chain.legs.size > 0 and chain.legs[chain.legs.size - 1] == last {
      history.with_leg(later).allows(chain) == history.allows(chain)
    }
  } by {
    // None of its legs departs after `last` does.
    if history.with_leg(later).allows(chain) { chain_is_in_order(history.with_leg(later), chain) }
  }
}

// Whether `other` has each of these legs, once member n has been given the number `numbers[n]`.
pub spec fn History.is_within(self, other: History, numbers: [Size]) -> Bool {
  @chaining == other.chaining and every leg in @legs {
    leg.sender < numbers.size
      and leg.receiver < numbers.size
      and other.legs.has(renumbered(leg, numbers))
  }
}

pub spec fn renumbered(leg: Leg, numbers: [Size]) -> Leg {
  Leg { ..leg, sender: numbers.get(leg.sender) else 0, receiver: numbers.get(leg.receiver) else 0 }
}

// Chains depend on which legs there are, and not on their order or on how members are numbered.
pub proof fn renumbering_keeps_chains(
  history: History,
  other: History,
  numbers: [Size],
  source: Size,
  departure: Int,
  listener: Size,
  time: Int,
) {
  require history.is_within(other, numbers), source < numbers.size, listener < numbers.size
  require history.reaches(source, departure, listener, time)
  claim other.reaches(numbers[source], departure, numbers[listener], time)

  prove every chain: Chain {
    if history.allows(chain) and chain.legs[0].sender == source {
      other.carries(
        numbers[source],
        chain.legs[0].departs,
        renumbered(chain.legs[chain.legs.size - 1], numbers),
      )
    }
  } by {
    chain_is_carried(other, Chain { legs: chain.legs.map(leg => renumbered(leg, numbers)) })
  }
}
