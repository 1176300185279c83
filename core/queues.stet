// The legs and cleanings that are still ahead of the clock, with the earliest first.

must only panic explicitly

import ./chains { History }
import ./leg { Cleaning, Leg }
import ./row { Parcel, Row }

pub type Queues {
  pub readonly waiting: Heap<Leg>,
  pub readonly in_transit: Heap<Parcel>,
  pub readonly cleanings: Heap<Cleaning>,
}
  claim is_heap(@waiting.items(), departs_first)
  claim is_heap(@in_transit.items(), arrives_first)
  claim is_heap(@cleanings.items(), happens_first)

pub spec fn Queues.parcels(self) -> [Parcel] { @in_transit.items() }

// Whether the legs and cleanings that are waiting are just those that come after `time`.
pub spec fn Queues.wait_after(self, history: History, time: Int) -> Bool {
  waiting = @waiting.items()
  cleanings = @cleanings.items()
  (every leg in waiting { history.legs.has(leg) and leg.departs > time })
    and (every leg in history.legs { leg.departs <= time or waiting.has(leg) })
    and (every cleaning in cleanings { history.cleanings.has(cleaning) and cleaning.at > time })
    and every cleaning in history.cleanings { cleaning.at <= time or cleanings.has(cleaning) }
}

pub fn Queues.new() -> Queues {
  Queues { waiting: Heap(), in_transit: Heap(), cleanings: Heap() }
}

pub fn Queues.add_leg(edit self, leg: Leg) { @waiting.push(leg, departs_first) }

pub fn Queues.add_cleaning(edit self, cleaning: Cleaning) {
  @cleanings.push(cleaning, happens_first)
}

// The time of the next departure or cleaning, or `end` if that comes first.
pub fn Queues.next_instant(self, end: Int) -> Int {
  var instant = end
  if @waiting.peek() is some(leg) { instant = min(instant, leg.departs) }
  if @cleanings.peek() is some(cleaning) { instant = min(instant, cleaning.at) }
  instant
}

// Removes the legs that depart by `time`, and returns them.
pub fn Queues.take_departures(edit self, time: Int) -> List<Leg> {
  spec before = (old @waiting).items()

  claim every leg in result { before.has(leg) and leg.departs <= time }
  claim every leg in @waiting.items() { before.has(leg) and leg.departs > time }
  claim every leg in before { result.has(leg) or @waiting.items().has(leg) }

  var legs = List<Leg>()
  while @waiting.peek() is some(next) and next.departs <= time {
    invariant every leg in @waiting.items() { before.has(leg) }

    legs.push(next)
    @waiting.pop(departs_first)
  }

  legs
}

// Removes the cleanings that happen by `time`, and returns their members.
pub fn Queues.take_cleanings(edit self, time: Int) -> List<Size> {
  spec before = (old @cleanings).items()

  claim every member in result {
    any cleaning in before { cleaning.member == member and cleaning.at <= time }
  }

  claim every cleaning in @cleanings.items() { before.has(cleaning) and cleaning.at > time }
  claim every cleaning in before {
    if cleaning.at <= time { result.has(cleaning.member) } else { @cleanings.items().has(cleaning) }
  }

  var members = List<Size>()
  while @cleanings.peek() is some(next) and next.at <= time {
    invariant every cleaning in @cleanings.items() { before.has(cleaning) }

    members.push(next.member)
    @cleanings.pop(happens_first)
  }

  members
}

// Removes the parcel that arrives first, and returns it. It's none if none arrives by `time`.
pub fn Queues.take_arrival(edit self, time: Int) -> Parcel? {
  claim result is none or @in_transit.size < old @in_transit.size

  if @in_transit.peek() is some(next) and next.leg.arrives <= time {
    @in_transit.pop(arrives_first)
  } else {
    none
  }
}

// Puts a parcel in transit for each leg, with its sender's row.
pub fn Queues.dispatch(edit self, legs: [Leg], held: [Row]) {
  spec before = (old self).parcels()

  proved require every leg in legs { leg.sender < held.size }
  claim every parcel in before { @parcels().has(parcel) }
  claim every leg in legs { @parcels().has(Parcel { leg, row: held[leg.sender] }) }
  claim every parcel in @parcels() {
    before.has(parcel) or legs.has(parcel.leg) and parcel.row == held[parcel.leg.sender]
  }

  for leg in legs {
    @in_transit.push(Parcel { leg, row: held[leg.sender] }, arrives_first)
  }
}

pub fn Queues.put_back(edit self, parcels: [Parcel]) {
  claim every parcel: Parcel {
    @parcels().has(parcel) == ((old self).parcels().has(parcel) or parcels.has(parcel))
  }

  for parcel in parcels { @in_transit.push(parcel, arrives_first) }
}

fn departs_first(a: Leg, b: Leg) -> Bool { a.departs < b.departs }
fn arrives_first(a: Parcel, b: Parcel) -> Bool { a.leg.arrives < b.leg.arrives }
fn happens_first(a: Cleaning, b: Cleaning) -> Bool { a.at < b.at }
