// What the answers mean: time-respecting chains of legs, as SPEC.md describes them, that no
// cleaning has broken. The claims are written in these terms. None of this is compiled, and it
// calls none of the code that it judges.

import ./leg { Chaining, Cleaning, Leg, Scope }

// Every leg and cleaning that has been added, whether or not its time has come.
pub spec data History { chaining: Chaining, legs: List<Leg>, cleanings: List<Cleaning> }

pub spec data Chain { legs: List<Leg> }

// Whether what the leg brought has been washed out of its receiver, by a cleaning at `time` or
// earlier. One at the instant of its arrival doesn't count.
pub spec fn History.is_washed_out(self, leg: Leg, time: Int) -> Bool {
  any cleaning in @cleanings {
    cleaning.member == leg.receiver and leg.arrives < cleaning.at <= time
  }
}

// A cleaning at the instant that the later leg departs doesn't break the chain.
pub spec fn History.can_follow(self, earlier: Leg, later: Leg) -> Bool {
  earlier.receiver == later.sender
    and earlier.arrives <= later.departs
    and (@chaining == :any_hops or earlier.departs < later.departs)
    and not @is_washed_out(earlier, later.departs - 1)
}

pub spec fn History.allows(self, chain: Chain) -> Bool {
  chain.legs.size > 0
    and (every leg in chain.legs { @legs.has(leg) })
    and every i in 1..chain.legs.size { @can_follow(chain.legs[i - 1], chain.legs[i]) }
}

// Whether some chain leaves the source at `departure`, and ends with the leg `last`.
pub spec fn History.carries(self, source: Size, departure: Int, last: Leg) -> Bool {
  opaque

  any chain: Chain {
    @allows(chain)
      and chain.legs[0].sender == source
      and chain.legs[0].departs == departure
      and chain.legs[chain.legs.size - 1] == last
  }
}

// Whether some chain leaves the source at `departure`, and gets to the listener by `time`. For
// :still_held, what it brought also has to be there then.
pub spec fn History.reaches(
  self,
  source: Size,
  departure: Int,
  listener: Size,
  time: Int,
  scope: Scope,
) -> Bool {
  any last in @legs {
    last.receiver == listener
      and last.arrives <= time
      and @carries(source, departure, last)
      and (scope == :ever_reached or not @is_washed_out(last, time))
  }
}

pub spec fn History.with_leg(self, leg: Leg) -> History { History { ..self, legs: @legs + [leg] } }

pub spec fn History.with_cleaning(self, cleaning: Cleaning) -> History {
  History { ..self, cleanings: @cleanings + [cleaning] }
}

// Whether each leg and cleaning is of members whose numbers are below `members`.
pub spec fn History.is_among(self, members: Int) -> Bool {
  (every leg in @legs { leg.sender < members and leg.receiver < members })
    and every cleaning in @cleanings { cleaning.member < members }
}

pub proof fn chain_is_carried(history: History, chain: Chain) {
  require history.allows(chain)
  claim history.carries(
    chain.legs[0].sender,
    chain.legs[0].departs,
    chain.legs[chain.legs.size - 1],
  )
}

pub proof fn leg_carries_its_own(history: History, leg: Leg) {
  require history.legs.has(leg)
  claim history.carries(leg.sender, leg.departs, leg)

  chain_is_carried(history, Chain { legs: [leg] })
}

pub proof fn next_leg_carries(
  history: History,
  source: Size,
  departure: Int,
  last: Leg,
  next: Leg,
) {
  require history.carries(source, departure, last)
  require history.legs.has(next), history.can_follow(last, next)
  claim history.carries(source, departure, next)

  prove every chain: Chain {
    if history.allows(chain) and chain.legs[chain.legs.size - 1] == last {
      history.carries(chain.legs[0].sender, chain.legs[0].departs, next)
    }
  } by {
    chain_is_carried(history, Chain { legs: chain.legs + [next] })
  }
}

// A chain's times never go back.
pub proof fn chain_is_in_order(history: History, chain: Chain) {
  require history.allows(chain)
  claim every leg in chain.legs { leg.departs <= chain.legs[chain.legs.size - 1].departs }
  decreases chain.legs.size

  if chain.legs.size > 1 {
    chain_is_in_order(history, Chain { legs: chain.legs[..chain.legs.size - 1] })
  }
}

// A leg only carries another member's state if some leg brought that to its sender first.
pub proof fn carried_was_brought(history: History, source: Size, departure: Int, leg: Leg) {
  require history.carries(source, departure, leg), leg.sender != source
  claim any earlier in history.legs {
    history.can_follow(earlier, leg) and history.carries(source, departure, earlier)
  }

  prove every chain: Chain {
    if history.allows(chain) and chain.legs.size > 1 {
      history.carries(chain.legs[0].sender, chain.legs[0].departs, chain.legs[chain.legs.size - 2])
    }
  } by {
    chain_is_carried(history, Chain { legs: chain.legs[..chain.legs.size - 1] })
  }
}

// Whether the histories differ only in what comes after `time`.
pub spec fn History.has_same_past(self, other: History, time: Int) -> Bool {
  @chaining == other.chaining
    and (every leg in @legs { other.legs.has(leg) })
    and (every leg in other.legs { leg.departs > time or @legs.has(leg) })
    and (every cleaning in @cleanings { other.cleanings.has(cleaning) })
    and every cleaning in other.cleanings { cleaning.at > time or @cleanings.has(cleaning) }
}

// A new leg or cleaning makes no difference to what the legs that depart before it carry.
pub proof fn future_changes_nothing(
  history: History,
  longer: History,
  source: Size,
  departure: Int,
  last: Leg,
) {
  require history.has_same_past(longer, last.departs)
  claim longer.carries(source, departure, last) == history.carries(source, departure, last)

  // A chain that ends with `last` can't have a later leg in it, or be broken by a later cleaning.
  prove every chain: Chain {
    if chain.legs.size > 0 and chain.legs[chain.legs.size - 1] == last {
      longer.allows(chain) == history.allows(chain)
    }
  } by {
    // None of its legs departs after `last` does.
    if longer.allows(chain) { chain_is_in_order(longer, chain) }
  }
}

// Whether `other` has each of these legs, and cleans these members at no other times, once member n
// has been given the number `numbers[n]`.
pub spec fn History.is_within(self, other: History, numbers: [Size]) -> Bool {
  @chaining == other.chaining
    and @is_among(numbers.size)
    and (every leg in @legs { other.legs.has(renumbered(leg, numbers)) })
    and every cleaning in other.cleanings {
      every member in 0..numbers.size {
        numbers[member] != cleaning.member
          or any same in @cleanings { same.member == member and same.at == cleaning.at }
      }
    }
}

pub spec fn renumbered(leg: Leg, numbers: [Size]) -> Leg {
  Leg { ..leg, sender: numbers.get(leg.sender) else 0, receiver: numbers.get(leg.receiver) else 0 }
}

// Chains depend on which legs and cleanings there are, and not on their order or on how members are
// numbered.
pub proof fn renumbering_keeps_chains(
  history: History,
  other: History,
  numbers: [Size],
  source: Size,
  departure: Int,
  listener: Size,
  time: Int,
  scope: Scope,
) {
  require history.is_within(other, numbers), source < numbers.size, listener < numbers.size
  require history.reaches(source, departure, listener, time, scope)
  claim other.reaches(numbers[source], departure, numbers[listener], time, scope)

  prove every chain: Chain {
    if history.allows(chain) and chain.legs[0].sender == source {
      other.carries(
        numbers[source],
        chain.legs[0].departs,
        renumbered(chain.legs[chain.legs.size - 1], numbers),
      )
    }
  } by {
    chain_is_carried(other, Chain { legs: chain.legs.map(leg => renumbered(leg, numbers)) })
  }
}
