// The name and radius that's written beside a corner.
import page { Rect }
import ../geometry/units { mm_text }
import ../geometry/vec { Vec }
import ../part/pocket { Place, Pocket }
import ../state/editor
import ../state/results
import ./frame { Frame, pixel_size }
import ./layout { Diamond, diamond_radius, diamonds_of }

// The font's size in millimeters of the usual block, which grows so that it's at least 10 pixels.
fn font_size(window: Int) -> F64 { max(10.0 * pixel_size(window), 2.4) }

data Label { place: Place, text: Text, at: Vec }

fn box_around(middle: Vec, half: Vec) -> Rect {
  Rect { x: middle.x - half.x, y: middle.y - half.y, width: 2.0 * half.x, height: 2.0 * half.y }
}

// Half the width and height of some text, with enough to spare for a wide font.
fn half_extent(text: Str, size: F64) -> Vec {
  ems = text.bytes.sum(byte => if byte is ' ' | '.' { 0.38 } else { 0.72 })
  Vec(ems + 0.4, 1.4) * (size / 2.0)
}

// How far a name's middle has to go one way, for its edge to be `gap` from where it began.
fn step_clear(way: Vec, half: Vec, gap: F64) -> Vec {
  way * min((half.x + gap) / way.x.abs(), (half.y + gap) / way.y.abs())
}

// A name can go behind its diamond, or else to one side of where its ring would be. Either is then
// moved into the picture.
fn points_for(drawn: Pocket, diamond: Diamond, half: Vec) -> List<Vec> {
  picture = Frame.around(drawn.block)
  behind = diamond.way
  up = Vec(0, if behind.y < 0.0 { -1.0 } else { 1.0 })
  across = Vec(if behind.x < 0.0 { -1.0 } else { 1.0 }, 0)
  var points: List<Vec> = [diamond.at + step_clear(behind, half, 2.2 * picture.scale)]
  for way in [up, across, -across, -up] {
    points.push(drawn.apex(diamond.place) + step_clear(way, half, 5.4 * picture.scale))
  }

  (low, high) = (picture.low + half, picture.low + picture.size - half)
  points.map(point => Vec(point.x.clamp(low.x, high.x), point.y.clamp(low.y, high.y)))
}

// Each name takes the first point that meets the fewest diamonds, named corners and earlier names.
fn labels_for(drawn: Pocket, named: [Place], size: F64) -> List<Label> {
  scale = Frame.around(drawn.block).scale
  diamonds = diamonds_of(drawn)
  var taken =
    diamonds.map(diamond => box_around(diamond.at, Vec(diamond_radius, diamond_radius) * scale))
  var labels = List<Label>()
  for diamond in diamonds {
    place = diamond.place
    if not (place.outline == 0 or drawn.is_inside_corner(place) or named.has(place)) { continue }
    text = "{place.name()} R{mm_text(drawn.radius(place).round_to(2))}"
    half = half_extent(text, size)
    taken.push(box_around(drawn.apex(place), Vec(3.9, 3.9) * scale))
    at = points_for(drawn, diamond, half)
        .min_by(point => taken.count(other => other.overlaps(box_around(point, half))))
      else panic("there are five points")
    taken.push(box_around(at, half))
    labels.push(Label { place, text, at })
  }

  labels
}

// The group is scaled and not the font, since a browser mismeasures a font that's under one unit.
pub view Names() {
  live size = font_size(frame.window_width)
  live scale = frame.picture.scale

  <g transform="scale({@scale})" font-size={@size} stroke-width={@size / 4.0}>
    for label in labels_for(editor.shown.pocket, results.named_places, @size * @scale)
        key label.place.name() {
      <text x={label.at.x / @scale} y={-label.at.y / @scale}>{label.text}</text>
    }
  </g>
}
