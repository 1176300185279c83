// What it takes for rows and parcels to agree with the chains, and why each step of the fold keeps
// that. None of this is compiled.

import ./chains { Chain, History, leg_carries_its_own, next_leg_carries }
import ./leg { Cleaning, Leg, no_time }
import ./row { Parcel, Row }
import ./washed { Rows, Washed }

// Every departure in the rows was brought by a chain whose last leg departed and arrived in time,
// and hasn't been washed out since.
pub spec fn rows_are_real(
  history: History,
  rows: [Row],
  departed_by: Int,
  arrived_by: Int,
  cleaned_by: Int,
) -> Bool {
  every listener in 0..rows.size {
    every source: Size {
      departure = rows[listener].departure(source)
      departure == no_time or any last in history.legs {
        last.receiver == listener
          and last.departs <= departed_by
          and last.arrives <= arrived_by
          and not history.is_washed_out(last, cleaned_by)
          and history.carries(source, departure, last)
      }
    }
  }
}

// Every departure in the parcel is that of a chain that ends with its leg.
pub spec fn parcel_is_real(history: History, parcel: Parcel) -> Bool {
  history.legs.has(parcel.leg) and every source: Size {
    parcel.departure(source) == no_time
      or history.carries(source, parcel.departure(source), parcel.leg)
  }
}

// No chain that ends with the parcel's leg has a later departure than the parcel does.
pub spec fn parcel_is_full(history: History, parcel: Parcel) -> Bool {
  every source: Size {
    every departure: Int {
      if history.carries(source, departure, parcel.leg) { departure <= parcel.departure(source) }
    }
  }
}

// No chain that ends with the leg has a later departure than its receiver's row does.
pub spec fn is_delivered(history: History, rows: [Row], leg: Leg) -> Bool {
  leg.receiver < rows.size and every source: Size {
    every departure: Int {
      if history.carries(source, departure, leg) {
        departure <= rows[leg.receiver].departure(source)
      }
    }
  }
}

pub spec fn has_parcel(parcels: [Parcel], leg: Leg) -> Bool {
  any parcel in parcels { parcel.leg == leg }
}

// The rows and the parcels hold just what the legs that departed by `departed_by` have carried,
// less what was washed out by `cleaned_by`.
pub spec fn is_accurate(
  history: History,
  rows: [Row],
  parcels: [Parcel],
  departed_by: Int,
  cleaned_by: Int,
  now: Int,
) -> Bool {
  rows_are_real(history, rows, departed_by, now, cleaned_by)
    and (every parcel in parcels {
      parcel.leg.departs <= departed_by
        and not history.is_washed_out(parcel.leg, cleaned_by)
        and parcel_is_real(history, parcel)
        and parcel_is_full(history, parcel)
    })
    and every leg in history.legs {
      leg.departs > departed_by
        or has_parcel(parcels, leg)
        or history.is_washed_out(leg, cleaned_by)
        or leg.arrives <= now and is_delivered(history, rows, leg)
    }
}

// The rows hold just what the legs that have arrived by now have carried, less what was washed out.
pub spec fn is_exact(history: History, rows: [Row], now: Int) -> Bool {
  rows_are_real(history, rows, now, now, now) and every leg in history.legs {
    leg.arrives > now or history.is_washed_out(leg, now) or is_delivered(history, rows, leg)
  }
}

// Every departure in `washed` has reached its member, and none that was washed out by now is later.
pub spec fn accounts_for_cleanings(history: History, washed: Washed, now: Int) -> Bool {
  (every listener: Size {
    every source: Size {
      departure = washed.departure(source, listener)
      departure == no_time or history.reaches(source, departure, listener, now, :ever_reached)
    }
  })
    and every leg in history.legs {
      not history.is_washed_out(leg, now) or every source: Size {
        every departure: Int {
          if history.carries(source, departure, leg) {
            departure <= washed.departure(source, leg.receiver)
          }
        }
      }
    }
}

// Crossing the leg again would change nothing.
pub spec fn is_settled(rows: [Row], leg: Leg) -> Bool {
  leg.sender < rows.size and leg.receiver < rows.size and every source: Size {
    Parcel { leg, row: rows[leg.sender] }.departure(source) <= rows[leg.receiver].departure(source)
  }
}

pub spec fn nothing_is_forgotten(before: [Row], after: [Row]) -> Bool {
  before.size == after.size and every listener in 0..before.size {
    every source: Size {
      before[listener].departure(source) <= after[listener].departure(source)
    }
  }
}

// The rows have nothing that a leg may not take along at `instant`.
pub spec fn is_safe_to_send(history: History, rows: [Row], instant: Int) -> Bool {
  departed_by = if history.chaining == :any_hops { instant } else { instant - 1 }
  rows_are_real(history, rows, departed_by, instant, instant - 1)
}

// The rows have all that a leg may take along at `instant`: what has arrived from earlier instants
// and wasn't washed out in one, and what has spread in this one if that may chain.
pub spec fn is_ready_to_send(history: History, rows: [Row], instant: Int) -> Bool {
  every leg in history.legs {
    if leg.arrives <= instant {
      if leg.departs < instant {
        history.is_washed_out(leg, instant - 1) or is_delivered(history, rows, leg)
      } else {
        history.chaining == :one_hop or is_settled(rows, leg)
      }
    }
  }
}

pub proof fn packed_parcel_is_real(history: History, rows: [Row], leg: Leg) {
  require history.legs.has(leg), leg.sender < rows.size
  require is_safe_to_send(history, rows, leg.departs)
  claim parcel_is_real(history, Parcel { leg, row: rows[leg.sender] })

  leg_carries_its_own(history, leg)
  prove every source: Size {
    departure = rows[leg.sender].departure(source)
    departure == no_time or history.carries(source, departure, leg)
  } by {
    prove every last in history.legs {
      if history.can_follow(last, leg)
          and history.carries(source, rows[leg.sender].departure(source), last) {
        history.carries(source, rows[leg.sender].departure(source), leg)
      }
    } by {
      next_leg_carries(history, source, rows[leg.sender].departure(source), last, leg)
    }
  }
}

pub proof fn packed_parcel_is_full(history: History, rows: [Row], leg: Leg) {
  require leg.sender < rows.size, is_ready_to_send(history, rows, leg.departs)
  claim parcel_is_full(history, Parcel { leg, row: rows[leg.sender] })

  prove every chain: Chain {
    if history.allows(chain) and chain.legs[chain.legs.size - 1] == leg {
      chain.legs[0].departs <= Parcel { leg, row: rows[leg.sender] }.departure(chain.legs[0].sender)
    }
  } by {
    chain_is_packed(history, rows, chain, leg)
  }
}

// By induction over the legs at the end of the chain that share an instant.
proof fn chain_is_packed(history: History, rows: [Row], chain: Chain, last: Leg) {
  require history.allows(chain), chain.legs[chain.legs.size - 1] == last
  require last.sender < rows.size, is_ready_to_send(history, rows, last.departs)
  claim chain.legs[0].departs
    <= Parcel { leg: last, row: rows[last.sender] }.departure(chain.legs[0].sender)
  decreases chain.legs.size

  if chain.legs.size > 1 {
    shorter = Chain { legs: chain.legs[..chain.legs.size - 1] }
    previous = chain.legs[chain.legs.size - 2]
    if previous.departs < last.departs {
      chains.chain_is_carried(history, shorter)
    } else {
      chain_is_packed(history, rows, shorter, previous)
    }
  }
}

pub proof fn future_keeps_accuracy(
  history: History,
  longer: History,
  rows: [Row],
  washed: Washed,
  parcels: [Parcel],
  now: Int,
) {
  require history.has_same_past(longer, now)
  require is_accurate(history, rows, parcels, now, now, now),
    accounts_for_cleanings(history, washed, now)
  claim is_accurate(longer, rows, parcels, now, now, now)
  claim accounts_for_cleanings(longer, washed, now)

  prove every last in history.legs {
    every source: Size {
      every departure: Int {
        last.departs > now
          or longer.carries(source, departure, last) == history.carries(source, departure, last)
      }
    }
  } by {
    if last.departs <= now {
      chains.future_changes_nothing(history, longer, source, departure, last)
    }
  }
}

// Spreading along an instant's legs that chain, and packing a parcel for each of its others,
// accounts for all that departs then.
pub proof fn instant_keeps_accuracy(
  history: History,
  instant: Int,
  rows_before: [Row],
  parcels_before: [Parcel],
  rows: [Row],
  parcels: [Parcel],
) {
  require is_accurate(history, rows_before, parcels_before, instant - 1, instant - 1, instant)
  require every parcel in parcels_before { parcel.leg.arrives > instant and parcels.has(parcel) }
  require nothing_is_forgotten(rows_before, rows), is_safe_to_send(history, rows, instant)
  require every leg in history.legs {
    if leg.departs == instant {
      leg.sender < rows.size
        and if history.chaining == :any_hops and leg.arrives == instant {
          is_settled(rows, leg)
        } else {
          has_parcel(parcels, leg)
        }
    }
  }

  require every parcel in parcels {
    parcels_before.has(parcel)
      or history.legs.has(parcel.leg)
        and parcel.leg.departs == instant
        and parcel.row == rows[parcel.leg.sender]
  }

  claim is_accurate(history, rows, parcels, instant, instant - 1, instant)

  prove every leg in history.legs {
    if leg.departs == instant {
      parcel = Parcel { leg, row: rows[leg.sender] }
      parcel_is_real(history, parcel) and parcel_is_full(history, parcel)
    }
  } by {
    packed_parcel_is_real(history, rows, leg)
    packed_parcel_is_full(history, rows, leg)
  }
}

// Whether the members' rows have been moved to `washed`, and nothing else has changed.
pub spec fn were_washed(members: [Size], before: Rows, after: Rows) -> Bool {
  size = after.held.size
  size == before.held.size and every listener: Size {
    every source: Size {
      held = if listener < size { before.held[listener].departure(source) } else { no_time }
      lost = before.washed.departure(source, listener)
      if members.has(listener) {
        listener < size
          and after.held[listener].departure(source) == no_time
          and after.washed.departure(source, listener) == max(held, lost)
      } else {
        (listener >= size or after.held[listener].departure(source) == held)
          and after.washed.departure(source, listener) == lost
      }
    }
  }
}

// Washing the members who are cleaned at an instant loses nothing that should stay, so long as each
// leg that arrives there at that instant has a parcel that's yet to be delivered.
pub proof fn washing_keeps_accuracy(
  history: History,
  instant: Int,
  members: [Size],
  rows_before: Rows,
  parcels_before: [Parcel],
  rows: Rows,
  parcels: [Parcel],
) {
  require every cleaning in history.cleanings {
    cleaning.at != instant or members.has(cleaning.member)
  }

  require every member in members { history.cleanings.has(Cleaning { member, at: instant }) }
  require were_washed(members, rows_before, rows)
  require is_accurate(history, rows_before.held, parcels_before, instant, instant - 1, instant)
  require accounts_for_cleanings(history, rows_before.washed, instant - 1)
  require every parcel in parcels_before { parcels.has(parcel) }
  require every parcel in parcels {
    parcel.leg.departs <= instant <= parcel.leg.arrives
      and parcel_is_real(history, parcel)
      and parcel_is_full(history, parcel)
  }

  require every leg in history.legs {
    if leg.arrives == instant and members.has(leg.receiver) { has_parcel(parcels, leg) }
  }

  claim is_accurate(history, rows.held, parcels, instant, instant, instant)
  claim accounts_for_cleanings(history, rows.washed, instant)

  // What's newly washed out is just what arrived at those members before this instant.
  prove every leg in history.legs {
    history.is_washed_out(leg, instant)
      == (history.is_washed_out(leg, instant - 1)
        or leg.arrives < instant and members.has(leg.receiver))
  }
}
