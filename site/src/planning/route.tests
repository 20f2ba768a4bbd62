import random

fn total(choices: [Choice], route: [Int]) -> Int {
  var seconds = choices[route[0]].first
  for i in 1..route.size { seconds += choices[route[i]].after[route[i - 1]] }
  seconds
}

expect best_routes([]).is_empty()

// The times are so small that many routes tie.
test "no other route to a cutter is quicker, or as quick with fewer or larger cutters" (seed: u32) {
  var dice = random.new(seed), choices = List<Choice>()
  for i in 0..6 {
    choices.push(Choice { first: dice.below(40), after: List.filled_by(i, _ => dice.below(12)) })
  }

  routes = best_routes(choices)
  for subset in 1..64 {
    other = [0, 1, 2, 3, 4, 5].filter(i => ((subset >> i) & 1) == 1)
    found = routes[other[other.size - 1]]
    expect found.seconds == total(choices, found.stops)
    expect (found.seconds, found.stops.size, found.stops)
      <= (total(choices, other), other.size, other)
  }
}
