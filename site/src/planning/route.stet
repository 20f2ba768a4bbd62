// Chooses which cutters to use on the way to each one. A middle size costs a tool change, but may
// save a smaller cutter far more than that.

// The seconds that it takes to use a cutter first, or after each of those that are listed before
// it.
pub data Choice { first: Int, after: List<Int> }

// `stops` are positions among the choices, which are listed from the largest cutter.
pub data Route { stops: List<Int>, seconds: Int }

// The quicker route is better. On a tie it's the one with fewer cutters, and then with larger ones.
pub fn Route.beats(self, other: Route) -> Bool {
  if @seconds != other.seconds { return @seconds < other.seconds }
  (@stops.size, @stops) < (other.stops.size, other.stops)
}

// For each choice, the best route that ends with it.
pub fn best_routes(choices: [Choice]) -> List<Route> {
  claim result.size == choices.size
    and every goal, route in result { is_route_to(route.stops, goal) }
  claim every goal, route in result { is_quickest_to(route, goal, choices) }

  var routes = List<Route>()
  for goal, choice in choices {
    invariant routes.size == goal and every i, route in routes { is_route_to(route.stops, i) }
    invariant every i, route in routes { is_quickest_to(route, i, choices) }

    var best = Route { stops: [goal], seconds: choice.first }
    for earlier, route in routes {
      invariant is_route_to(best.stops, goal) and best.seconds == time_of(best.stops, choices)
      invariant best.seconds <= choice.first
      invariant every i in 0..earlier { best.seconds <= routes[i].seconds + choice.after[i] }

      longer = Route { stops: route.stops + [goal], seconds: route.seconds + choice.after[earlier] }
      if longer.beats(best) { best = longer }
    }

    routes.push(best)
  }

  routes
}

pub spec fn is_quickest_to(route: Route, goal: Int, choices: [Choice]) -> Bool {
  route.seconds == time_of(route.stops, choices) and every other: [Int] {
    if is_route_to(other, goal) { route.seconds <= time_of(other, choices) }
  }
}

pub spec fn time_of(stops: [Int], choices: [Choice]) -> Int {
  goal = stops.last() else return 0
  choice = choices.get(goal) else return 0
  if stops.size == 1 { return choice.first }
  time_of(stops[..stops.size - 1], choices) + (choice.after.get(stops[stops.size - 2]) else 0)
}

pub spec fn is_route_to(route: [Int], goal: Int) -> Bool {
  route.size > 0 and route[route.size - 1] == goal and rises_below(route, goal + 1)
}

pub spec fn rises_below(route: [Int], limit: Int) -> Bool {
  every later in 0..route.size {
    0 <= route[later] < limit and every earlier in 0..later { route[earlier] < route[later] }
  }
}
