// Chooses which cutters to use on the way to the one that finishes. A middle size costs a tool
// change, but may save a smaller cutter far more than that.

// What it takes to use a cutter first, or after each of those that are listed before it.
pub data Choice { first: F64, after: List<F64> }

// Returns the positions of the choices on the quickest route that ends with the last one.
pub fn quickest_route(choices: [Choice]) -> List<Int> {
  claim if choices.is_empty() { result.is_empty() } else { is_route_to(result, choices.size - 1) }

  var routes = List<List<Int>>(), totals = List<F64>()
  for goal, choice in choices {
    invariant routes.size == goal and every i, route in routes { is_route_to(route, i) }

    var best = List<Int>(), least = choice.first
    for earlier in 0..goal {
      total = totals[earlier] + choice.after[earlier]
      if total < least { (best, least) = (routes[earlier], total) }
    }

    best.push(goal)
    routes.push(best)
    totals.push(least)
  }

  routes.pop() else []
}

pub spec fn is_route_to(route: [Int], goal: Int) -> Bool {
  route.size > 0 and route[route.size - 1] == goal and rises_below(route, goal + 1)
}

pub spec fn rises_below(route: [Int], limit: Int) -> Bool {
  every later in 0..route.size {
    0 <= route[later] < limit and every earlier in 0..later { route[earlier] < route[later] }
  }
}
