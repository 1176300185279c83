// Spreads news along legs that take no time and may chain, all at one instant.

import ./leg { Leg }
import ./route { route }
import ./row { Parcel, Row }

// With no more legs than this, planning a route costs more than the passes that it saves.
const few_legs = 16

// Crosses the legs until none of them has any news, which ends the same way in any order.
pub fn spread(edit rows: [Row], legs: [Leg]) {
  if legs.size > few_legs {
    for position in route(legs) { _ = cross(edit rows, legs[position]) }
  }

  // After a route, the first pass finds nothing to do.
  loop {
    var has_changed = false
    for leg in legs {
      if cross(edit rows, leg) { has_changed = true }
    }

    if not has_changed { return }
  }
}

// Returns whether the leg had any news for its receiver.
fn cross(edit rows: [Row], leg: Leg) -> Bool {
  parcel = Parcel { leg, row: rows[leg.sender] }
  rows[leg.receiver].receive(parcel)
}
