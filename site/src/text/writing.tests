import ../geometry/vec { Vec }
import ../part/edits { Grip, dragged }
import ../part/outline { Outline }
import ../part/pocket { Place }
import ../planning/fixtures { allowing, job_for, job_on_random_block, mill, random_job, tray }
import ../samples { Sample }
import ./texts { bracket }

fn most_decimals(text: Str) -> Int {
  text.words().list().map(word => word.cut('.').1?.size else 0).max() else 0
}

test "a plain pocket is written as its block, its depth and a line for each corner" {
  expect text_of(Sample.plain.job())
    == "block 160 100\ndepth 18\npocket\n20 20 10\n140 20 10\n140 80 10\n20 80 10"
}

test "an island follows under its own line, and a circle is written as its corners" {
  expect text_of(loaded(Sample.plain.job(), bracket))
    == bracket.replace("circle 120 75 40", "100 55 20\n140 55 20\n140 95 20\n100 95 20")
}

test "a number has no exponent, sign or trailing zero, and is rounded to six decimals" {
  drawn = Pocket {
    outlines: [Outline([(-0.0, 0.000001, 0.1 + 0.2), (90.12345678, 1e-9, 0), (50, 50.5, 3.175)])],
    block: Vec(101.6, 500),
  }

  expect text_of(job_for(drawn, depth: 1500, cutters: [mill(6)]))
    == "block 101.6 500\ndepth 1.5\npocket\n0 0.000001 0.3\n90.123457 0 0\n50 50.5 3.175"
}

test "a squeezed radius is written as it's drawn, and is rounded down if it has to be" {
  expect text_of(job_for(tray(10, 90, 10, 10), cutters: [])).lines()[4..6]
    == ["110 10 54", "110 70 6"]

  // These two fill their side, and the nearest, 22.222223 and 37.777778, would overfill it.
  full = tray(10, 22.2222225, 37.7777775, 10)
  expect text_of(job_for(full, cutters: [])).lines()[4..6]
    == ["110 10 22.222222", "110 70 37.777777"]
}

test "there are more decimals where six would make a flaw" {
  island = Outline.box(Vec(40, 10.0000014), Vec(80, 45), 0)
  text = text_of(job_for(Pocket { outlines: tray(8, 8, 8, 8).outlines + [island] }))
  expect text.lines()[8] == "40 10.0000014 0"
}

test "there are more decimals where six would change the price" {
  // Halving finds the width at which the time goes up by a second.
  var narrow = 110.0, wide = 111.0
  for _ in 0..28 {
    middle = (narrow + wide) / 2.0
    if seconds_at(middle) == seconds_at(110) { narrow = middle } else { wide = middle }
  }

  texts = [narrow, wide].map(right => text_of(job_reaching(right)))
  expect texts.count(text => most_decimals(text) > 6) == 1
  expect texts.map(text => Estimate(loaded(job_reaching(110), text)).seconds())
    == [seconds_at(110), seconds_at(110) + 1]
}

test "there are more decimals where six would put the metal over the allowance, or under it" {
  // Halving finds the radius at which the one cutter leaves 5 mm².
  var over = 0.0, within = 6.0
  for _ in 0..30 {
    middle = (over + within) / 2.0
    if is_finished(job_with_corner(middle)) { within = middle } else { over = middle }
  }

  texts = [over, within].map(radius => text_of(job_with_corner(radius)))
  expect texts.count(text => most_decimals(text) > 6) == 1
  expect texts.map(text => is_finished(loaded(job_with_corner(6), text))) == [false, true]
}

fn job_with_corner(radius: F64) -> Job {
  allowing(job_for(tray(radius, 6, 6, 6), cutters: [mill(12)]), 5)
}

fn is_finished(order: Job) -> Bool { Estimate(order).unfinished().is_empty() }

fn job_reaching(right: F64) -> Job {
  job_for(Pocket { outlines: [Outline.box(Vec(10, 10), Vec(right, 70), 8)] })
}

fn seconds_at(right: F64) -> Int { Estimate(job_reaching(right)).seconds() }

// Many of these have slanted sides, squeezed arcs, and cutters so slow that a micron changes the
// price.
test "any job's text loads as the same part, at the same price" (seed: u32) {
  set_time_limit(120s)
  order = each(random_job(seed), job_on_random_block(seed))
  text = text_of(order)
  again = loaded(job_for(tray(1, 2, 3, 4), depth: 100, cutters: order.cutters), text)
  expect again.cost(Estimate(again).seconds()) == order.cost(Estimate(order).seconds())
  expect again.depth == order.depth and again.pocket.block == order.pocket.block
  expect again.pocket.places() == order.pocket.places()
  for place in order.pocket.places() {
    expect again.pocket.point(place).distance(order.pocket.point(place)) <= 0.001
    expect again.pocket.radius(place).is_near(order.pocket.radius(place), 0.001)
  }
}

test "six decimals do for any example after a side is dragged" {
  order = Sample.all[each(0..Sample.all.size)].job()
  for place in order.pocket.places() {
    drawn = dragged(order.pocket, Grip { handle: :side, place }, Vec(2, 3))
    expect most_decimals(text_of(order.with_pocket(drawn) catch _ { continue })) <= 6
  }
}
