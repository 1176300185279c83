// Which late cleanings are refused, what it takes for the usages to show that, and why any other
// can be counted exactly. None of this is compiled.

import ./accuracy { accounts_for_cleanings, has_parcel, is_accurate, were_washed }
import ./chains { Chain, History }
import ./leg { Cleaning, Leg, no_time }
import ./row { Parcel }
import ./usage { Span, Usage }
import ./washed { Rows }

// Whether the cleaning is one of the three kinds that NOTES.md refuses when the clock is at `now`.
pub spec fn is_too_late(history: History, cleaning: Cleaning, now: Int) -> Bool {
  opaque

  breaks_a_chain(history, cleaning, now)
    or parts_arrivals(history, cleaning, now)
    or is_between_closed_times(history, cleaning, now)
}

// Whether the member has passed on, since the cleaning, what that would have washed out.
pub spec fn breaks_a_chain(history: History, cleaning: Cleaning, now: Int) -> Bool {
  any earlier in history.legs {
    any later in history.legs {
      earlier.receiver == cleaning.member
        and history.can_follow(earlier, later)
        and earlier.arrives < cleaning.at < later.departs <= now
    }
  }
}

// Whether the member holds both something that the cleaning would wash out, and something that it
// wouldn't.
pub spec fn parts_arrivals(history: History, cleaning: Cleaning, now: Int) -> Bool {
  (any leg in history.legs {
    is_held(history, leg, cleaning.member, now, now) and leg.arrives < cleaning.at
  })
    and any leg in history.legs {
      is_held(history, leg, cleaning.member, now, now) and leg.arrives >= cleaning.at
    }
}

// Whether the cleaning is at or between two of its member's closed times. Only the first and the
// last of those are kept, so any time between them might be closed too.
pub spec fn is_between_closed_times(history: History, cleaning: Cleaning, now: Int) -> Bool {
  (any time: Int {
    time <= cleaning.at and is_closed(history, cleaning.member, time, now)
  })
    and any time: Int {
      time >= cleaning.at and is_closed(history, cleaning.member, time, now)
    }
}

// Whether a cleaning at `time` would break a chain that passed through before a later cleaning.
pub spec fn is_closed(history: History, member: Int, time: Int, cleaned_by: Int) -> Bool {
  any earlier in history.legs {
    any later in history.legs {
      earlier.receiver == member
        and history.can_follow(earlier, later)
        and earlier.arrives < time < later.departs
        and history.is_washed_out(earlier, cleaned_by)
    }
  }
}

pub spec fn is_held(history: History, leg: Leg, member: Int, cleaned_by: Int, now: Int) -> Bool {
  leg.receiver == member and leg.arrives <= now and not history.is_washed_out(leg, cleaned_by)
}

// Each end of the span is the arrival of a leg that the member holds, unless it's unset.
pub spec fn arrivals_are_real(
  history: History,
  member: Int,
  arrivals: Span,
  cleaned_by: Int,
  now: Int,
) -> Bool {
  (arrivals.first == Int.max_value() or any leg in history.legs {
    is_held(history, leg, member, cleaned_by, now) and leg.arrives == arrivals.first
  })
    and (arrivals.last == no_time or any leg in history.legs {
      is_held(history, leg, member, cleaned_by, now) and leg.arrives == arrivals.last
    })
}

// The time is the member's latest departure by `departed_by`, or no_time if it has none.
pub spec fn is_last_departure(history: History, member: Int, time: Int, departed_by: Int) -> Bool {
  opaque

  (time == no_time or any leg in history.legs {
    leg.sender == member and leg.departs == time and time <= departed_by
  })
    and every leg in history.legs {
      leg.sender != member or leg.departs > departed_by or leg.departs <= time
    }
}

// The span is just wide enough for the member's closed times.
pub spec fn spans_closed(history: History, member: Int, closed: Span, cleaned_by: Int) -> Bool {
  opaque

  (closed.first == Int.max_value() or is_closed(history, member, closed.first, cleaned_by))
    and (closed.last == no_time or is_closed(history, member, closed.last, cleaned_by))
    and every earlier in history.legs {
      every later in history.legs {
        if earlier.receiver == member
            and history.can_follow(earlier, later)
            and earlier.arrives + 1 < later.departs
            and history.is_washed_out(earlier, cleaned_by) {
          closed.first <= earlier.arrives + 1 and later.departs - 1 <= closed.last
        }
      }
    }
}

// The usage has just what the member's legs and cleanings have done by those times. A leg that
// still has a parcel needn't have had its arrival noted.
pub spec fn is_noted(
  history: History,
  member: Int,
  usage: Usage,
  parcels: [Parcel],
  departed_by: Int,
  cleaned_by: Int,
  now: Int,
) -> Bool {
  opaque

  arrivals_are_real(history, member, usage.arrivals, cleaned_by, now)
    and is_last_departure(history, member, usage.last_departure, departed_by)
    and spans_closed(history, member, usage.closed, cleaned_by)
    and every leg in history.legs {
      leg.receiver != member
        or leg.departs > departed_by
        or has_parcel(parcels, leg)
        or history.is_washed_out(leg, cleaned_by)
        or usage.arrivals.first <= leg.arrives <= usage.arrivals.last
    }
}

pub spec fn are_noted(
  history: History,
  usages: [Usage],
  parcels: [Parcel],
  departed_by: Int,
  cleaned_by: Int,
  now: Int,
) -> Bool {
  every member in 0..usages.size {
    is_noted(history, member, usages[member], parcels, departed_by, cleaned_by, now)
  }
}

pub proof fn future_keeps_usages(
  history: History,
  longer: History,
  usages: [Usage],
  parcels: [Parcel],
  now: Int,
) {
  require history.has_same_past(longer, now), are_noted(history, usages, parcels, now, now, now)
  claim are_noted(longer, usages, parcels, now, now, now)

  prove every member in 0..usages.size {
    is_noted(longer, member, usages[member], parcels, now, now, now)
  } by {
    usage = usages[member]
    prove spans_closed(longer, member, usage.closed, now)
  }
}

// Nothing needs noting while no leg departs and nobody is cleaned.
pub proof fn waiting_keeps_usages(
  history: History,
  usages: [Usage],
  parcels: [Parcel],
  now: Int,
  instant: Int,
) {
  require now < instant, are_noted(history, usages, parcels, now, now, now)
  require every leg in history.legs { not now < leg.departs < instant }
  require every cleaning in history.cleanings { not now < cleaning.at < instant }
  claim are_noted(history, usages, parcels, instant - 1, instant - 1, instant)
}

pub proof fn delivery_keeps_usages(
  history: History,
  leg: Leg,
  usages_before: [Usage],
  parcels_before: [Parcel],
  usages: [Usage],
  parcels: [Parcel],
  departed_by: Int,
  now: Int,
) {
  require history.legs.has(leg), is_held(history, leg, leg.receiver, departed_by, now)
  require are_noted(history, usages_before, parcels_before, departed_by, departed_by, now)
  require every parcel in parcels_before { parcel.leg == leg or parcels.has(parcel) }
  require usages.size == usages_before.size and every member in 0..usages.size {
    before = usages_before[member]
    usages[member]
      == if member == leg.receiver {
        Usage { ..before, arrivals: before.arrivals.including(leg.arrives) }
      } else {
        before
      }
  }

  claim are_noted(history, usages, parcels, departed_by, departed_by, now)
}

// Whether the legs, which depart at `instant`, have been noted, and nothing else has changed.
pub spec fn were_sent(legs: [Leg], instant: Int, before: [Usage], usages: [Usage]) -> Bool {
  usages.size == before.size and every member in 0..usages.size {
    has_sent = any leg in legs { leg.sender == member }
    has_received = any leg in legs { leg.receiver == member and leg.arrives == instant }
    arrivals = before[member].arrivals
    usages[member].closed == before[member].closed
      and usages[member].last_departure
        == (if has_sent { instant } else { before[member].last_departure })
      and usages[member].arrivals
        == if has_received { arrivals.including(instant) } else { arrivals }
  }
}

pub proof fn instant_keeps_usages(
  history: History,
  instant: Int,
  legs: [Leg],
  usages_before: [Usage],
  parcels_before: [Parcel],
  usages: [Usage],
  parcels: [Parcel],
) {
  require are_noted(history, usages_before, parcels_before, instant - 1, instant - 1, instant)
  require were_sent(legs, instant, usages_before, usages)
  require every leg in legs { history.legs.has(leg) and leg.departs == instant }
  require every leg in history.legs { leg.departs != instant or legs.has(leg) }
  require every leg in legs { leg.arrives == instant or has_parcel(parcels, leg) }
  require every parcel in parcels_before { parcels.has(parcel) }
  claim are_noted(history, usages, parcels, instant, instant - 1, instant)
}

// Whether the members' cleanings have been noted, and nothing else has changed.
pub spec fn were_cleaned(members: [Size], before: [Usage], usages: [Usage]) -> Bool {
  usages.size == before.size and every member in 0..usages.size {
    usages[member] == if members.has(member) { before[member].cleaned() } else { before[member] }
  }
}

pub proof fn washing_keeps_usages(
  history: History,
  instant: Int,
  members: [Size],
  usages_before: [Usage],
  parcels_before: [Parcel],
  usages: [Usage],
  parcels: [Parcel],
) {
  require every cleaning in history.cleanings {
    cleaning.at != instant or members.has(cleaning.member)
  }

  require every member in members { history.cleanings.has(Cleaning { member, at: instant }) }
  require were_cleaned(members, usages_before, usages)
  require are_noted(history, usages_before, parcels_before, instant, instant - 1, instant)
  require every parcel in parcels_before { parcel.leg.arrives >= instant and parcels.has(parcel) }
  require every leg in history.legs {
    if leg.departs <= instant <= leg.arrives and members.has(leg.receiver) {
      has_parcel(parcels, leg)
    }
  }

  claim are_noted(history, usages, parcels, instant, instant, instant)
}

// A member's usage allows just the late cleanings that NOTES.md does.
pub proof fn usage_decides_lateness(
  history: History,
  cleaning: Cleaning,
  usage: Usage,
  parcels: [Parcel],
  now: Int,
) {
  require no_time < cleaning.at <= now <= Int.max_value()
  require is_noted(history, cleaning.member, usage, parcels, now, now, now)
  require every parcel in parcels { parcel.leg.arrives > now }
  claim usage.allows_cleaning(cleaning.at) == not is_too_late(history, cleaning, now)
}

// A cleaning that breaks no chain so far makes no difference to what has been carried.
pub proof fn harmless_cleaning_changes_nothing(
  history: History,
  cleaning: Cleaning,
  now: Int,
  source: Size,
  departure: Int,
  last: Leg,
) {
  spec longer = history.with_cleaning(cleaning)

  require not breaks_a_chain(history, cleaning, now), last.departs <= now

  claim longer.carries(source, departure, last) == history.carries(source, departure, last)

  // Each leg of a chain that ends with `last` has departed by now, so the cleaning breaks none.
  prove every chain: Chain {
    if chain.legs.size > 0 and chain.legs[chain.legs.size - 1] == last {
      longer.allows(chain) == history.allows(chain)
    }
  } by {
    // None of its legs departs after its last does.
    if history.allows(chain) { chains.chain_is_in_order(history, chain) }
  }
}

// Whether the cleaning washes out all that its member holds, or else none of it.
pub spec fn washes(history: History, cleaning: Cleaning, now: Int, is_washed: Bool) -> Bool {
  every leg in history.legs {
    if is_held(history, leg, cleaning.member, now, now) { (leg.arrives < cleaning.at) == is_washed }
  }
}

// The rows and parcels are just as they'd be if the cleaning had come in time.
pub proof fn late_cleaning_keeps_accuracy(
  history: History,
  cleaning: Cleaning,
  now: Int,
  is_washed: Bool,
  rows_before: Rows,
  rows: Rows,
  parcels: [Parcel],
) {
  spec longer = history.with_cleaning(cleaning)

  require cleaning.at <= now, not breaks_a_chain(history, cleaning, now)
  require washes(history, cleaning, now, is_washed)
  require were_washed(if is_washed { [cleaning.member] } else { [] }, rows_before, rows)
  require every parcel in parcels { parcel.leg.arrives > now }
  require is_accurate(history, rows_before.held, parcels, now, now, now)
  require accounts_for_cleanings(history, rows_before.washed, now)

  claim is_accurate(longer, rows.held, parcels, now, now, now)
  claim accounts_for_cleanings(longer, rows.washed, now)

  prove every last in history.legs {
    every source: Size {
      every departure: Int {
        last.departs > now
          or longer.carries(source, departure, last) == history.carries(source, departure, last)
      }
    }
  } by {
    if last.departs <= now {
      harmless_cleaning_changes_nothing(history, cleaning, now, source, departure, last)
    }
  }

  prove every leg in history.legs {
    longer.is_washed_out(leg, now)
      == (history.is_washed_out(leg, now)
        or is_washed and leg.receiver == cleaning.member and leg.arrives <= now)
  }
}

pub proof fn late_cleaning_keeps_usages(
  history: History,
  cleaning: Cleaning,
  now: Int,
  is_washed: Bool,
  usages_before: [Usage],
  usages: [Usage],
  parcels: [Parcel],
) {
  spec longer = history.with_cleaning(cleaning)

  require cleaning.at <= now, not breaks_a_chain(history, cleaning, now)
  require washes(history, cleaning, now, is_washed)
  require were_cleaned(if is_washed { [cleaning.member] } else { [] }, usages_before, usages)
  require every parcel in parcels { parcel.leg.arrives > now }
  require every leg in history.legs {
    not leg.departs <= now < leg.arrives or has_parcel(parcels, leg)
  }

  require are_noted(history, usages_before, parcels, now, now, now)

  claim are_noted(longer, usages, parcels, now, now, now)

  prove every leg in history.legs {
    longer.is_washed_out(leg, now)
      == (history.is_washed_out(leg, now)
        or is_washed and leg.receiver == cleaning.member and leg.arrives <= now)
  }

  prove every member in 0..usages.size {
    is_noted(longer, member, usages[member], parcels, now, now, now)
  } by {
    usage = usages[member]
    prove is_noted(history, member, usages_before[member], parcels, now, now, now)
    prove is_last_departure(longer, member, usage.last_departure, now)
    prove spans_closed(longer, member, usage.closed, now) by {
      cases is_washed and member == cleaning.member
    }

    prove arrivals_are_real(longer, member, usage.arrivals, now, now)
  }
}
