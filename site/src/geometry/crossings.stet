// Where curves cross one another.
import ./curve { Arc, Curve }
import ./vec { Vec }

// A length below this is only rounding error.
pub const speck = 1e-7

// The points that two curves share. Curves that lie along each other have none.
pub fn crossings(a: Curve, b: Curve) -> List<Vec> {
  var points = match (a.arc, b.arc) {
    (some(first), some(second)) => of_circles(first, second)
    (some(arc), none) => of_line_and_circle(b, arc)
    (none, some(arc)) => of_line_and_circle(a, arc)
    (none, none) => of_lines(a, b)
  }

  points.retain(point => is_abreast(a, point) and is_abreast(b, point))
  points
}

// Whether an arc comes within `limit` of another curve, at a point where the two run side by side.
// Rounding decides whether `crossings` sees curves that only touch there.
pub fn grazes(rounded: Curve, other: Curve, limit: F64) -> Bool {
  arc = rounded.arc else return false
  across = if other.arc is some(far) { far.center - arc.center } else { other.heading(0.0).left() }
  if across.length() < speck { return false }
  reach = across.unit() * arc.radius
  [arc.center + reach, arc.center - reach].any(
    point => is_abreast(rounded, point) and other.is_within(limit, point)
  )
}

fn is_abreast(curve: Curve, point: Vec) -> Bool {
  slack = speck / curve.length()
  -slack <= curve.share_at(point) <= 1.0 + slack
}

fn of_lines(a: Curve, b: Curve) -> List<Vec> {
  (along_a, along_b) = (a.heading(0.0), b.heading(0.0))
  slant = along_a.cross(along_b)
  if slant.abs() < 1e-10 { return [] }
  [a.start + along_a * ((b.start - a.start).cross(along_b) / slant)]
}

fn of_line_and_circle(straight: Curve, circle: Arc) -> List<Vec> {
  foot = straight.at(straight.share_at(circle.center))
  ends_of_chord(circle, foot, straight.heading(0.0))
}

fn of_circles(a: Arc, b: Arc) -> List<Vec> {
  apart = a.center.distance(b.center)
  if apart < speck { return [] }
  toward = (b.center - a.center) / apart
  to_chord = (apart * apart + a.radius * a.radius - b.radius * b.radius) / (2.0 * apart)
  ends_of_chord(a, a.center + toward * to_chord, toward.left())
}

fn ends_of_chord(circle: Arc, middle: Vec, along: Vec) -> List<Vec> {
  from_center = middle - circle.center
  half_squared = circle.radius * circle.radius - from_center.dot(from_center)
  if half_squared < 0.0 { return [] }
  half = along * half_squared.sqrt()
  [middle - half, middle + half]
}

// Cuts each of `curves` wherever one of `knives` crosses it.
pub fn split(curves: [Curve], knives: [Curve]) -> List<Curve> {
  // No point of a curve is farther from its middle than half its length.
  extents = knives.map(knife => (knife.middle(), knife.length() / 2.0))
  var pieces = List<Curve>()
  for whole in curves {
    (middle, half) = (whole.middle(), whole.length() / 2.0 + speck)
    var cuts = List<F64>()
    for i, knife in knives {
      if middle.distance(extents[i].0) > half + extents[i].1 { continue }
      for point in crossings(whole, knife) { cuts.push(whole.share_at(point)) }
    }

    pieces.append(cut_at(whole, cuts))
  }

  pieces
}

fn cut_at(whole: Curve, take cuts: List<F64>) -> List<Curve> {
  cuts.sort_with((a, b) => a < b)
  least = speck / whole.length()
  var pieces = List<Curve>(), from = 0.0
  for cut in cuts {
    if cut - from < least or 1.0 - cut < least { continue }
    pieces.push(whole.between(from, cut))
    from = cut
  }

  pieces.push(whole.between(from, 1.0))
  pieces
}
