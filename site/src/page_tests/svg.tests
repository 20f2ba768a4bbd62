// Reads SVG path data back, by the rules of SVG and with none of the page's own geometry.
import math { pi, tau }
import ../geometry/vec { Vec }

// Each subpath as a chain of points, with y pointing up again. A Z leads back to the first point.
pub data Figure { chains: List<List<Vec>> }

pub fn read_path(path: Str) -> Figure {
  var spaced: Text = path
  for letter in ["M", "L", "A", "Z"] { spaced = spaced.replace(letter, ";{letter} ") }
  var chains = List<List<Vec>>()
  for command in spaced.split(';') {
    words = command.words().list()
    letter = words.first() else continue
    numbers = words[1..].map(word => word.to_float() else panic("{word} isn't a number"))
    if letter == "M" { chains.push([]) }
    edit chain = chains[chains.size - 1]
    match (letter, numbers.size) {
      ("M" | "L", 2) => chain.push(Vec(numbers[0], -numbers[1]))
      ("A", 7) => chain.append(arc_points(chain[chain.size - 1], numbers))
      ("Z", 0) => chain.push(chain[0])
      else => panic("can't read {command}")
    }
  }

  Figure { chains }
}

// The numbers are two radii, a rotation, the flags for a large and for a clockwise arc, and an end.
fn arc_points(from: Vec, numbers: [F64]) -> List<Vec> {
  (is_large, is_clockwise) = (numbers[3] == 1.0, numbers[4] == 1.0)
  to = Vec(numbers[5], -numbers[6])
  if numbers[0] != numbers[1] { panic("an arc is an ellipse") }
  if from == to or numbers[0] == 0.0 { return [to] }
  half = from.distance(to) / 2.0
  radius = max(numbers[0], half)
  aside = (to - from).unit().left() * (radius * radius - half * half).sqrt()
  center = (from + to) / 2.0 + if is_large == is_clockwise { aside } else { -aside }
  short = 2.0 * (half / radius).asin()
  sweep = (if is_large { tau - short } else { short }) * if is_clockwise { -1.0 } else { 1.0 }

  // These chords stray by no more than a micron.
  count = (sweep.abs() * (radius / 0.008).sqrt()).ceil().to_int_clamped(low: 1)
  start = (from - center).angle()
  List.filled_by(count, i => center + Vec.toward(start + sweep * F64(i + 1) / F64(count)) * radius)
}

pub fn Figure.points(self) -> List<Vec> { @chains.flat_map(chain => chain) }

// How near the stroke's center line comes to a point.
pub fn Figure.distance(self, point: Vec) -> F64 {
  var least = F64.infinity()
  for chain in @chains {
    for i in 1..chain.size {
      (along, out) = (chain[i] - chain[i - 1], point - chain[i - 1])
      share = (out.dot(along) / max(along.dot(along), 1e-12)).clamp(0.0, 1.0)
      least = min(least, out.distance(along * share))
    }
  }

  least
}

// SVG fills the points that the chains wind round.
pub fn Figure.fills(self, point: Vec) -> Bool {
  var angle = 0.0
  for chain in @chains {
    for i, from in chain {
      angle += (from - point).turn_to(chain[(i + 1) % chain.size] - point)
    }
  }

  angle.abs() > pi
}

pub fn Figure.area(self) -> F64 {
  var twice = 0.0
  for chain in @chains {
    for i, from in chain { twice += from.cross(chain[(i + 1) % chain.size]) }
  }

  twice / 2.0
}

test "the reader takes an arc's flags as SVG does" {
  // On the screen, a clockwise arc from left to right goes over the top.
  expect read_path("M0 0A5 5 0 0 1 8 0").distance(Vec(4, 2)) < 0.002
  expect read_path("M0 0A5 5 0 0 0 8 0").distance(Vec(4, -2)) < 0.002
  expect read_path("M0 0A5 5 0 1 1 8 0").distance(Vec(4, 8)) < 0.002
}

test "the reader fills a frame, and not its hole" {
  frame = read_path("M0 0L9 0L9 -9L0 -9ZM3 -3L3 -6L6 -6L6 -3Z")
  expect frame.area() == 72.0 and frame.distance(Vec(-2, 5)) == 2.0
  expect frame.fills(Vec(1, 1)) and not frame.fills(Vec(4, 4)) and not frame.fills(Vec(1, -1))
}
