// Finds the shortest loop in a heap of favors.
import ./favor { Favor, Neighbor, is_among, is_loop, leads, max_neighbors }
import ./ties { is_first, is_first_all_along, is_in_reading_order, readings, wins_ties }

// For each neighbor that someone's help has reached, the chain of favors that it took.
type Routes = Map<Neighbor, List<Favor>>

// Of several loops that are equally short, this picks one through the lowest numbered neighbor.
pub fn shortest_loop(favors: [Favor]) -> List<Favor>? {
  claim if result is some(found) { is_loop(found) and is_among(found, favors) }
  claim every other: [Favor] {
    if is_loop(other) and is_among(other, favors) {
      result is some(found) and found.size <= other.size
    }
  }

  claim if result is some(found) and is_in_reading_order(favors) { wins_ties(found, favors) }

  var best: List<Favor>? = none
  for start in 0..max_neighbors {
    invariant if best is some(found) {
      is_loop(found) and is_among(found, favors) and found[0].helper < start
    }

    invariant every other: [Favor] {
      if is_loop(other) and is_among(other, favors) and other[0].helper < start {
        best is some(found)
          and found.size <= other.size
          and (found.size < other.size or found[0].helper <= other[0].helper)
      }
    }

    round = shortest_loop_from(start, favors) else continue
    if best is some(earlier) and earlier.size <= round.size { continue }
    best = round
  }

  best
}

fn shortest_loop_from(start: Neighbor, favors: [Favor]) -> List<Favor>? {
  claim if result is some(found) { leads(found, start, start) and is_among(found, favors) }
  claim every other: [Favor] {
    if leads(other, start, start) and is_among(other, favors) {
      result is some(found) and found.size <= other.size
    }
  }

  claim if result is some(found) and is_in_reading_order(favors) {
    is_first_all_along(found, favors)
  }

  routes = shortest_routes(start, favors)
  prove every other: [Favor] {
    if leads(other, start, start) and is_among(other, favors) { reaches(routes, start, other.size) }
  } by {
    no_chain_is_shorter(routes, favors, other, start, start)
  }

  routes.get(start)
}

// Goes over the favors again and again, until none of them gives anyone a shorter route.
fn shortest_routes(start: Neighbor, favors: [Favor]) -> Routes {
  claim are_real(result, start, favors)
  claim every favor in favors { is_no_shortcut(favor, result, start) }
  claim if is_in_reading_order(favors) {
    every _, route in result { is_first_all_along(route, favors) }
  }

  var routes = Routes()
  spec var reading = 1
  loop {
    // Each pass but the last reaches someone new, or else shortens a route.
    decreases (max_neighbors - routes.size, total_length(routes))
    invariant are_real(routes, start, favors)
    invariant if is_in_reading_order(favors) { keep_pace(routes, start, favors, reading, 0) }

    spec before = routes
    var is_settled = true
    for i, favor in favors {
      invariant are_real(routes, start, favors)
      invariant routes.size > before.size
        or (routes.size == before.size
          and total_length(routes) + Int(not is_settled) <= total_length(before))
      invariant if is_settled {
        every seen in favors[..i] { is_no_shortcut(seen, routes, start) }
      }

      invariant if is_in_reading_order(favors) { keep_pace(routes, start, favors, reading, i) }

      spec known = routes
      if shortcut(favor, routes, start) is some(route) {
        routes[favor.helped] = route
        is_settled = false
      }

      prove if is_in_reading_order(favors) { keep_pace(routes, start, favors, reading, i + 1) } by {
        no_chain_gets_ahead(known, routes, start, favors, reading, i)
        routes_stay_first(known, routes, start, favors, reading, i)
      }
    }

    proof pigeonhole_in_range(routes.keys(), neighbor => neighbor, 0, max_neighbors)
    if is_settled { return routes }
    spec reading += 1
  }
}

// Returns the route that ends with this favor, if that beats the one that's known.
fn shortcut(favor: Favor, routes: Routes, start: Neighbor) -> List<Favor>? {
  lead_up: [Favor] = if favor.helper == start { [] } else { try routes.get(favor.helper) }
  if routes.get(favor.helped) is some(known) and known.size <= lead_up.size + 1 { return none }
  lead_up + [favor]
}

spec fn are_real(routes: Routes, start: Neighbor, favors: [Favor]) -> Bool {
  every end, route in routes { leads(route, start, end) and is_among(route, favors) }
}

spec fn total_length(routes: Routes) -> Int { routes.values().sum(route => route.size) }

spec fn reaches(routes: Routes, neighbor: Neighbor, steps: Int) -> Bool {
  routes.get(neighbor) is some(route) and route.size <= steps
}

spec fn is_no_shortcut(favor: Favor, routes: Routes, start: Neighbor) -> Bool {
  if favor.helper == start { return reaches(routes, favor.helped, 1) }
  lead_up = routes.get(favor.helper) else return true
  reaches(routes, favor.helped, lead_up.size + 1)
}

// If no single favor is a shortcut, then no chain of them is.
proof fn no_chain_is_shorter(
  routes: Routes,
  favors: [Favor],
  chain: [Favor],
  start: Neighbor,
  end: Neighbor,
) {
  require every favor in favors { is_no_shortcut(favor, routes, start) }
  require leads(chain, start, end) and is_among(chain, favors)
  claim reaches(routes, end, chain.size)

  last = chain.size - 1
  if last > 0 {
    no_chain_is_shorter(routes, favors, chain[..last], start, chain[last].helper)
  }
}

// The rest shows that the search is the reader whom ties.stet describes. It's on this `reading`,
// and has passed `seen` strings.
spec fn is_followed(chain: [Favor], favors: [Favor], reading: Int, seen: Int) -> Bool {
  require 0 <= seen <= favors.size

  chain.size > 0
    and (readings(chain) < reading
      or (readings(chain) == reading and favors[..seen].has(chain[chain.size - 1])))
}

spec fn keep_pace(
  routes: Routes,
  start: Neighbor,
  favors: [Favor],
  reading: Int,
  seen: Int,
) -> Bool {
  require 0 <= seen <= favors.size

  miss_no_chain(routes, start, favors, reading, seen) and came_first(routes, favors, reading, seen)
}

spec fn miss_no_chain(
  routes: Routes,
  start: Neighbor,
  favors: [Favor],
  reading: Int,
  seen: Int,
) -> Bool {
  require 0 <= seen <= favors.size

  every chain: [Favor] {
    if is_followed(chain, favors, reading, seen)
        and leads(chain, start, chain[chain.size - 1].helped)
        and is_among(chain, favors) {
      reaches(routes, chain[chain.size - 1].helped, chain.size)
    }
  }
}

spec fn came_first(routes: Routes, favors: [Favor], reading: Int, seen: Int) -> Bool {
  require 0 <= seen <= favors.size

  every _, route in routes {
    is_followed(route, favors, reading, seen) and is_first_all_along(route, favors)
  }
}

// A chain that ends with this string had been followed as far as its helper.
proof fn no_chain_gets_ahead(
  known: Routes,
  routes: Routes,
  start: Neighbor,
  favors: [Favor],
  reading: Int,
  i: Int,
) {
  require 0 <= i < favors.size and is_in_reading_order(favors)
  require miss_no_chain(known, start, favors, reading, i)
  require every end, route in known { reaches(routes, end, route.size) }
  require is_no_shortcut(favors[i], routes, start)
  claim miss_no_chain(routes, start, favors, reading, i + 1)

  prove every chain: [Favor] {
    if is_followed(chain, favors, reading, i + 1)
        and leads(chain, start, chain[chain.size - 1].helped)
        and is_among(chain, favors) {
      reaches(routes, chain[chain.size - 1].helped, chain.size)
    }
  }
}

// If an equally long chain had got there sooner, this one wouldn't be a shortcut.
proof fn routes_stay_first(
  known: Routes,
  routes: Routes,
  start: Neighbor,
  favors: [Favor],
  reading: Int,
  i: Int,
) {
  require 0 <= i < favors.size and reading >= 1 and is_in_reading_order(favors)
  require keep_pace(known, start, favors, reading, i) and are_real(routes, start, favors)
  require every end, route in routes {
    known.get(end) == route or is_shortcut(route, favors[i], known)
  }

  claim came_first(routes, favors, reading, i + 1)

  prove every _, route in routes {
    is_followed(route, favors, reading, i + 1) and is_first_all_along(route, favors)
  } by {
    if is_shortcut(route, favors[i], known) {
      prove is_followed(route, favors, reading, i + 1)
      prove is_first_all_along(route[..route.size - 1], favors)
    }
  }
}

spec fn is_shortcut(route: [Favor], favor: Favor, known: Routes) -> Bool {
  last = route.size - 1
  last >= 0
    and route[last] == favor
    and (last == 0 or known.get(favor.helper) == route[..last])
    and not reaches(known, favor.helped, route.size)
}
