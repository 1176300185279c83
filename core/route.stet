// Plans an order for one instant's legs, in which a single pass spreads all of their news.
//
// Only speed depends on this. Crossing the legs as they were given could take a pass for each hop
// of the longest chain.

must only panic explicitly

import graph { Graph }
import ./leg { Leg }

// Returns positions in `legs`, each at most twice. Every chain's two ends are joined by some chain
// whose legs come in this order.
pub fn route(legs: [Leg]) -> List<Size> {
  claim every position in result { position < legs.size }

  // The members are numbered afresh, so that those who take no part cost nothing.
  var outgoing = Map<Size, List<Size>>(), edges = List<(Int, Int)>()
  for position, leg in legs {
    invariant every _, sent in outgoing {
      every each in sent { each < legs.size }
    }

    sender = outgoing.position_or_insert(leg.sender, [])
    edges.push((sender, outgoing.position_or_insert(leg.receiver, [])))
    outgoing.value_at(sender).push(position)
  }

  // A graph can't have more than 2^30 edges. The given order is slower, but it's still right.
  network = Graph.from_edges(outgoing.size, edges) else return []
  var positions = List<Size>()
  for sender in sending_order(network) { positions.extend(outgoing.value_at(sender)) }
  positions
}

// Takes each group of members that can all reach each other, upstream groups first. A group gathers
// its news at one member, from the farthest inward, and then sends it back out.
fn sending_order(network: Graph) -> List<u32> {
  claim every sender in result { sender < network.node_count }

  groups = network.strongly_connected_components()
  backward = network.reversed()
  var has_gathered = List.filled(network.node_count, false), has_sent = copy has_gathered
  var order = List<u32>()
  for group in reverse 0..groups.count {
    invariant every sender in order { sender < network.node_count }

    hub = Int(groups.members(group).first() else panic("no group is empty"))
    inward = backward.mark_reached(edit has_gathered, [hub], (_, to) => groups.labels[to] == group)
    for sender in reverse inward {
      if sender != hub { order.push(sender) }
    }

    order.append(network.mark_reached(edit has_sent, [hub], (_, to) => groups.labels[to] == group))
  }

  order
}
