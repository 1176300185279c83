// A slow, exact search of chains of contacts, written from SPEC.md. It shares no code with the
// package, and must stay that way.

import heard { Chaining, Contact }

data Hop<Member: Key + Copy + Owned> { from: Member, to: Member, leaves: Int, lands: Int }

fn hops_of<Member: Key + Copy + Owned>(contacts: [Contact<Member>]) -> List<Hop<Member>> {
  var hops = List<Hop<Member>>()
  for contact in contacts {
    hop = Hop<Member> {
      from: contact.from,
      to: contact.to,
      leaves: contact.at,
      lands: contact.at + contact.transit,
    }

    hops.push(hop)
    if contact.is_mutual { hops.push(Hop { ..hop, from: hop.to, to: hop.from }) }
  }

  hops
}

fn can_come_next<Member: Key + Copy + Owned>(
  chaining: Chaining,
  hop: Hop<Member>,
  next: Hop<Member>,
) -> Bool {
  if next.from != hop.to or next.leaves < hop.lands { return false }
  next.leaves != hop.leaves or chaining == :any_hops
}

// The last hop of each chain that begins with `first`.
fn chain_ends<Member: Key + Copy + Owned>(
  chaining: Chaining,
  hops: [Hop<Member>],
  first: Hop<Member>,
) -> Set<Hop<Member>> {
  var ends = Set.of([first]), to_extend: List<Hop<Member>> = [first]
  while to_extend.pop() is some(hop) {
    for next in hops {
      if can_come_next(chaining, hop, next) and ends.add(next) { to_extend.push(next) }
    }
  }

  ends
}

// The latest departure for each (source, listener) that a chain has joined by `time`.
pub fn latest_departures<Member: Key + Copy + Owned>(
  chaining: Chaining,
  contacts: [Contact<Member>],
  time: Int,
) -> Map<(Member, Member), Int> {
  hops = hops_of(contacts)
  var latest = Map<(Member, Member), Int>()
  for first in hops {
    for last in chain_ends(chaining, hops, first) {
      if last.lands > time { continue }
      edit best = latest.get_or_insert((first.from, last.to), first.leaves)
      best = max(best, first.leaves)
    }
  }

  latest
}
