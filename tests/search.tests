// A slow, exact search of chains of contacts, written from SPEC.md and the owner's rules for
// cleanings. It shares no code with the package, and must stay that way.

import heard { Chaining, Contact }

pub data Cleaning<Member: Key + Copy + Owned> { member: Member, at: Int }

data Hop<Member: Key + Copy + Owned> { from: Member, to: Member, leaves: Int, lands: Int }

fn hops_of<Member: Key + Copy + Owned>(contacts: [Contact<Member>]) -> List<Hop<Member>> {
  var hops = List<Hop<Member>>()
  for contact in contacts {
    hop = Hop<Member> {
      from: contact.from,
      to: contact.to,
      leaves: contact.at,
      lands: contact.at + contact.transit,
    }

    hops.push(hop)
    if contact.is_mutual { hops.push(Hop { ..hop, from: hop.to, to: hop.from }) }
  }

  hops
}

fn can_come_next<Member: Key + Copy + Owned>(
  chaining: Chaining,
  cleanings: [Cleaning<Member>],
  hop: Hop<Member>,
  next: Hop<Member>,
) -> Bool {
  if next.from != hop.to or next.leaves < hop.lands { return false }
  if cleanings.any(
    cleaning => cleaning.member == hop.to and hop.lands < cleaning.at < next.leaves
  ) {
    return false
  }

  next.leaves != hop.leaves or chaining == :any_hops
}

// The last hop of each unbroken chain that begins with `first`.
fn chain_ends<Member: Key + Copy + Owned>(
  chaining: Chaining,
  cleanings: [Cleaning<Member>],
  hops: [Hop<Member>],
  first: Hop<Member>,
) -> Set<Hop<Member>> {
  var ends = Set.of([first]), to_extend: List<Hop<Member>> = [first]
  while to_extend.pop() is some(hop) {
    for next in hops {
      if can_come_next(chaining, cleanings, hop, next) and ends.add(next) { to_extend.push(next) }
    }
  }

  ends
}

// The latest departure for each (source, listener) that an unbroken chain has joined, and the
// latest that the listener could still hold.
pub data Latest<Member: Key + Copy + Owned> {
  reached: Map<(Member, Member), Int> = Map(),
  held: Map<(Member, Member), Int> = Map(),
}

pub fn latest_departures<Member: Key + Copy + Owned>(
  chaining: Chaining,
  contacts: [Contact<Member>],
  cleanings: [Cleaning<Member>],
  members: [Member],
  time: Int,
) -> Latest<Member> {
  hops = hops_of(contacts)
  var latest = Latest<Member> {}
  for first in hops {
    for last in chain_ends(chaining, cleanings, hops, first) {
      if last.lands > time { continue }
      raise(edit latest.reached.get_or_insert((first.from, last.to), first.leaves), first.leaves)
      if not cleanings.any(
        cleaning => cleaning.member == last.to and last.lands < cleaning.at <= time
      ) {
        raise(edit latest.held.get_or_insert((first.from, last.to), first.leaves), first.leaves)
      }
    }
  }

  for member in members {
    latest.reached[(member, member)] = time
    latest.held[(member, member)] = time
  }

  latest
}

// Whether a late cleaning of a known member is one of the three kinds that NOTES.md refuses.
pub fn is_too_late<Member: Key + Copy + Owned>(
  chaining: Chaining,
  contacts: [Contact<Member>],
  cleanings: [Cleaning<Member>],
  late: Cleaning<Member>,
  now: Int,
) -> Bool {
  hops = hops_of(contacts)
  arrived = hops.filter(hop => hop.to == late.member and hop.lands <= now)
  cleaned = cleanings.filter(done => done.member == late.member and done.at <= now)

  // Each time at which a cleaning would break a chain that has left the member.
  var breaking = List<Int>()
  for hop in arrived {
    for next in hops {
      if next.leaves <= now and can_come_next(chaining, cleanings, hop, next) {
        for time in hop.lands + 1..next.leaves { breaking.push(time) }
      }
    }
  }

  held = arrived.filter(hop => cleaned.all(done => done.at <= hop.lands))
  earlier = breaking.filter(time => cleaned.any(done => done.at > time))
  breaking.has(late.at)
    or held.any(hop => hop.lands < late.at) and held.any(hop => hop.lands >= late.at)
    or earlier.any(time => time < late.at) and earlier.any(time => time > late.at)
}

fn raise(edit best: Int, departure: Int) { best = max(best, departure) }
