// Spreads news along legs that take no time and may chain, all at one instant.

import ./leg { Leg }
import ./row { Parcel, Row }

// Crosses the legs until none of them has any news, which ends the same way in any order.
pub fn spread(edit rows: [Row], legs: [Leg]) {
  loop {
    var has_changed = false
    for leg in legs {
      if cross(edit rows, leg) { has_changed = true }
    }

    if not has_changed { return }
  }
}

// Returns whether the leg had any news for its receiver.
fn cross(edit rows: [Row], leg: Leg) -> Bool {
  parcel = Parcel { leg, row: rows[leg.sender] }
  rows[leg.receiver].receive(parcel)
}
