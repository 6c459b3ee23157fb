// Finds the small loops inside a large one that give back most of what enters them, such as
// recycled water. Each turn of one would send another wave through the whole large loop.
import graph
import ./recipes { Term }

const max_size = 32

// The large loop has at least this many times as many members, or else it's best eliminated whole.
const min_size_ratio = 16

// A link is weak if it brings no more than this share of all that its target receives.
const weak_shares = [0.004, 0.008, 0.016, 0.03, 0.06, 0.125, 0.25, 0.5]

// Returns groups of members that may be tight loops, with no member in two. `totals` are from
// following the links for a while.
//
// A link's amount says little, since it depends on the units. But a tight loop's members receive
// nearly everything from each other, so it comes loose from the rest as the weak links are cut.
pub fn find(links: [List<Term>], totals: [F64]) -> List<List<u32>> {
  var received = List.filled(links.size, 0.0)
  for member, outgoing in links {
    for link in outgoing {
      if link.target != member { received[link.target] += totals[member] * link.amount }
    }
  }

  var found = List<List<u32>>(), is_loose = List.filled(links.size, false)
  for weak_share in weak_shares {
    strong = graph.Graph.filled_by(links.size, (edges, member) => {
      if is_loose[member] { return }
      for link in links[member] {
        if totals[member] * link.amount > weak_share * received[link.target] {
          edges.add(link.target)
        }
      }
    })

    groups = strong.strongly_connected_components()
    for group in 0..groups.count {
      members = groups.members(group)
      if not (1 < members.size <= min(max_size, links.size / min_size_ratio)) { continue }
      for member in members { is_loose[member] = true }
      found.push(copy members)
    }
  }

  found
}
