// Spreads news along legs that take no time and may chain, all at one instant.

must only panic explicitly

import ./accuracy { is_safe_to_send, is_settled, nothing_is_forgotten, packed_parcel_is_real }
import ./bulk { Editions }
import ./chains { History }
import ./leg { Leg }
import ./route { route }
import ./row { Parcel, Row, all_agree_with, rows_still_agree }

// So few legs can't need many passes, and most instants have only a few, so they skip the planning.
const few_legs = 16

// Crosses the legs until none of them has any news, which ends the same way in any order. Returns
// how many passes that took after any route, since the rows can't show whether one was used.
pub fn spread(
  edit rows: [Row],
  edit editions: Editions,
  legs: [Leg],
  instant: Int,
  history: ProofOnly<History>,
) -> ignorable Int {
  proved require every leg in legs { can_cross(history, leg, instant) }
  proved require every leg in legs { leg.sender < rows.size and leg.receiver < rows.size }
  proved require is_safe_to_send(history, rows, instant)
  proved require all_agree_with(rows, editions)
  claim all_agree_with(rows, editions) and rows_still_agree(old editions, editions)
  claim is_safe_to_send(history, rows, instant)
  claim nothing_is_forgotten(old rows, rows)
  claim every leg in legs { is_settled(rows, leg) }

  if legs.size > few_legs {
    for position in route(legs) { _ = cross(edit rows, edit editions, legs[position], history) }
  }

  // After a route, the first pass finds nothing to do.
  var passes = 0
  loop {
    decreases room_in(rows)
    invariant is_safe_to_send(history, rows, instant)

    spec room = room_in(rows)
    var has_changed = false
    for done, leg in legs {
      invariant room_in(rows) <= room - Int(has_changed)
      invariant has_changed or every i in 0..done { is_settled(rows, legs[i]) }

      if cross(edit rows, edit editions, leg, history) { has_changed = true }
    }

    passes += 1
    if not has_changed { return passes }
  }
}

// Returns whether the leg had any news for its receiver.
fn cross(edit rows: [Row], edit editions: Editions, leg: Leg, history: ProofOnly<History>) -> Bool {
  proved require can_cross(history, leg, leg.departs)
  proved require leg.sender < rows.size, leg.receiver < rows.size
  proved require is_safe_to_send(history, rows, leg.departs)
  proved require all_agree_with(rows, editions)
  claim all_agree_with(rows, editions) and rows_still_agree(old editions, editions)
  claim is_safe_to_send(history, rows, leg.departs)
  claim nothing_is_forgotten(old rows, rows)
  claim room_in(rows) <= room_in(old rows) - Int(result)
  claim result or nothing_is_forgotten(rows, old rows) and is_settled(rows, leg)

  parcel = Parcel { leg, row: rows[leg.sender] }
  proof packed_parcel_is_real(history, rows, leg)
  rows[leg.receiver].receive(parcel, edit editions)
}

pub spec fn can_cross(history: History, leg: Leg, instant: Int) -> Bool {
  history.chaining == :any_hops
    and history.legs.has(leg)
    and leg.departs == instant
    and leg.arrives == instant
}

spec fn room_in(rows: [Row]) -> Int { rows.sum(row => row.room()) }
