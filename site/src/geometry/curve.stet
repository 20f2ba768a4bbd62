// Lines and arcs, which are all that a wall or an offset of one is made of. A place along a curve
// is a share of its length, from 0 at its start to 1 at its end.
import math { pi, tau }
import ./vec { Vec }

// Angles are in radians, and a positive sweep is counterclockwise.
pub data Arc { center: Vec, radius: F64, from: F64, sweep: F64 }

// A curve with no arc is a straight line.
pub type Curve { pub readonly start: Vec, pub readonly end: Vec, pub readonly arc: Arc? }

pub fn line(start: Vec, end: Vec) -> Curve { Curve { start, end, arc: none } }

pub fn Arc.curve(self) -> Curve { Curve { start: @at(0.0), end: @at(1.0), arc: self } }

fn Arc.at(self, share: F64) -> Vec { @center + Vec.toward(@from + @sweep * share) * @radius }

pub fn Curve.at(self, share: F64) -> Vec {
  if @arc is some(arc) { arc.at(share) } else { @start + (@end - @start) * share }
}

pub fn Curve.middle(self) -> Vec { @at(0.5) }

pub fn Curve.length(self) -> F64 {
  if @arc is some(arc) { arc.radius * arc.sweep.abs() } else { @start.distance(@end) }
}

pub fn Curve.heading(self, share: F64) -> Vec {
  arc = @arc else return (@end - @start).unit()
  Vec.toward(arc.from + arc.sweep * share).left() * arc.sweep.sign()
}

pub fn Curve.between(self, from: F64, to: F64) -> Curve {
  arc = @arc else return line(@at(from), @at(to))
  Arc { ..arc, from: arc.from + arc.sweep * from, sweep: arc.sweep * (to - from) }.curve()
}

pub fn Curve.reversed(self) -> Curve { @between(1.0, 0.0) }

// The place that's abreast of a point. It's outside 0 to 1 if the point is beyond an end.
pub fn Curve.share_at(self, point: Vec) -> F64 {
  if @arc is some(arc) {
    past_middle = (point - arc.center).angle() - (arc.from + arc.sweep / 2.0)
    return 0.5 + ((past_middle + pi).floor_mod(tau) - pi) / arc.sweep
  }

  along = @end - @start
  (point - @start).dot(along) / along.dot(along)
}

pub fn Curve.distance(self, point: Vec) -> F64 {
  share = @share_at(point)
  if not (0.0 < share < 1.0) { return min(@start.distance(point), @end.distance(point)) }
  arc = @arc else return @at(share).distance(point)
  (arc.center.distance(point) - arc.radius).abs()
}

// This is the same as comparing `distance`, but rules out most arcs without any trigonometry.
pub fn Curve.is_within(self, limit: F64, point: Vec) -> Bool {
  if @arc is some(arc) and (arc.center.distance(point) - arc.radius).abs() >= limit { return false }
  @distance(point) < limit
}

// The curve that runs alongside, `distance` to the left. An arc that shrinks to nothing has none.
pub fn Curve.shifted(self, distance: F64) -> Curve? {
  if @arc is some(arc) {
    radius = arc.radius - distance * arc.sweep.sign()
    return if radius > 0.0 { Arc { ..arc, radius }.curve() } else { none }
  }

  shift = @heading(0.0).left() * distance
  line(@start + shift, @end + shift)
}

// Points from start to end, whose chords stray no more than `sag` from the curve.
pub fn Curve.flattened(self, sag: F64) -> List<Vec> {
  arc = @arc else return [@start, @end]
  widest_step = (8.0 * sag / arc.radius).sqrt()
  chords = (arc.sweep.abs() / widest_step).ceil().to_int_clamped(low: 1)
  List.filled_by(chords + 1, i => arc.at(F64(i) / F64(chords)))
}

// What this curve adds to the area of a loop that it's part of.
pub fn Curve.swept_area(self) -> F64 {
  triangle = @start.cross(@end) / 2.0
  arc = @arc else return triangle
  triangle + arc.radius * arc.radius * (arc.sweep - arc.sweep.sin()) / 2.0
}

// How far someone at `point` turns to the left in watching the curve go by.
pub fn Curve.angle_seen_from(self, point: Vec) -> F64 {
  angle = (@start - point).turn_to(@end - point)
  arc = @arc else return angle

  // From inside its circle, an arc always goes by in its own direction.
  is_inside = arc.center.distance(point) < arc.radius
  if is_inside and angle * arc.sweep < 0.0 { angle + tau * arc.sweep.sign() } else { angle }
}
