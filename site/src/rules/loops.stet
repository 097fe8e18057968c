// Finds the shortest loop in a heap of favors.
import ./favor { Favor, Neighbor, is_among, is_loop, leads, max_neighbors }

// For each neighbor that someone's help has reached, the chain of favors that it took.
type Routes = Map<Neighbor, List<Favor>>

// Of several loops that are equally short, this picks one through the lowest numbered neighbor.
pub fn shortest_loop(favors: [Favor]) -> List<Favor>? {
  claim if result is some(found) { is_loop(found) and is_among(found, favors) }
  claim every other: [Favor] {
    if is_loop(other) and is_among(other, favors) {
      result is some(found) and found.size <= other.size
    }
  }

  var best: List<Favor>? = none
  for start in 0..max_neighbors {
    invariant every other: [Favor] {
      if is_loop(other) and is_among(other, favors) and other[0].helper < start {
        best is some(found) and found.size <= other.size
      }
    }

    round = shortest_loop_from(start, favors) else continue
    if best is some(earlier) and earlier.size <= round.size { continue }
    best = round
  }

  best
}

fn shortest_loop_from(start: Neighbor, favors: [Favor]) -> List<Favor>? {
  claim if result is some(found) { leads(found, start, start) and is_among(found, favors) }
  claim every other: [Favor] {
    if leads(other, start, start) and is_among(other, favors) {
      result is some(found) and found.size <= other.size
    }
  }

  routes = shortest_routes(start, favors)
  prove every other: [Favor] {
    if leads(other, start, start) and is_among(other, favors) { reaches(routes, start, other.size) }
  } by {
    no_chain_is_shorter(routes, favors, other, start, start)
  }

  routes.get(start)
}

// Goes over the favors again and again, until none of them gives anyone a shorter route.
fn shortest_routes(start: Neighbor, favors: [Favor]) -> Routes {
  claim are_real(result, start, favors)
  claim every favor in favors { is_no_shortcut(favor, result, start) }

  var routes = Routes()
  loop {
    // Each pass but the last reaches someone new, or else shortens a route.
    decreases (max_neighbors - routes.size, total_length(routes))
    invariant are_real(routes, start, favors)

    spec before = routes
    var is_settled = true
    for i, favor in favors {
      invariant are_real(routes, start, favors)
      invariant routes.size > before.size
        or (routes.size == before.size
          and total_length(routes) + Int(not is_settled) <= total_length(before))
      invariant if is_settled {
        every seen in favors[..i] { is_no_shortcut(seen, routes, start) }
      }

      routes[favor.helped] = shortcut(favor, routes, start) else continue
      is_settled = false
    }

    proof pigeonhole_in_range(routes.keys(), neighbor => neighbor, 0, max_neighbors)
    if is_settled { return routes }
  }
}

// Returns the route that ends with this favor, if that beats the one that's known.
fn shortcut(favor: Favor, routes: Routes, start: Neighbor) -> List<Favor>? {
  lead_up: [Favor] = if favor.helper == start { [] } else { try routes.get(favor.helper) }
  if routes.get(favor.helped) is some(known) and known.size <= lead_up.size + 1 { return none }
  lead_up + [favor]
}

spec fn are_real(routes: Routes, start: Neighbor, favors: [Favor]) -> Bool {
  every end, route in routes { leads(route, start, end) and is_among(route, favors) }
}

spec fn total_length(routes: Routes) -> Int { routes.values().sum(route => route.size) }

spec fn reaches(routes: Routes, neighbor: Neighbor, steps: Int) -> Bool {
  routes.get(neighbor) is some(route) and route.size <= steps
}

spec fn is_no_shortcut(favor: Favor, routes: Routes, start: Neighbor) -> Bool {
  if favor.helper == start { return reaches(routes, favor.helped, 1) }
  lead_up = routes.get(favor.helper) else return true
  reaches(routes, favor.helped, lead_up.size + 1)
}

// If no single favor is a shortcut, then no chain of them is.
proof fn no_chain_is_shorter(
  routes: Routes,
  favors: [Favor],
  chain: [Favor],
  start: Neighbor,
  end: Neighbor,
) {
  require every favor in favors { is_no_shortcut(favor, routes, start) }
  require leads(chain, start, end) and is_among(chain, favors)
  claim reaches(routes, end, chain.size)

  last = chain.size - 1
  if last > 0 {
    no_chain_is_shorter(routes, favors, chain[..last], start, chain[last].helper)
  }
}
