import random

fn total(choices: [Choice], route: [Int]) -> F64 {
  var seconds = choices[route[0]].first
  for i in 1..route.size { seconds += choices[route[i]].after[route[i - 1]] }
  seconds
}

expect quickest_route([]).is_empty()

test "no other route to the last cutter is quicker" (seed: u32) {
  var dice = random.new(seed), choices = List<Choice>()
  for i in 0..6 {
    choices.push(Choice {
      first: F64(dice.below(40)),
      after: List.filled_by(i, _ => F64(dice.below(12))),
    })
  }

  found = total(choices, quickest_route(choices))
  for subset in 32..64 {
    expect found <= total(choices, [0, 1, 2, 3, 4, 5].filter(i => ((subset >> i) & 1) == 1))
  }
}
