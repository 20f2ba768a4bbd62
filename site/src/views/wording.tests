import ../geometry/vec { Vec }
import ../part/pocket { Place }

test "a gap that has two rings is named once" {
  place = Place { outline: 1, index: 0 }
  gaps = [Vec(60, 10), Vec(60, 22)].map(at => Spot { cause: :gap, place, at })
  expect spots_text([Spot { cause: :corner, place, at: Vec(50, 22) }, gaps[0], gaps[1]])
    == "corner A1, and the gap near A1"
}

fn place_named(name: Str) -> Place {
  Place { outline: name[1..].to_int() else 0, index: Int(name[0] - 'A') }
}

fn text_of_spots(corners: Str, gaps: Str) -> Text {
  var spots = List<Spot>()
  for (cause, names) in [(Cause.corner, corners), (Cause.gap, gaps)] {
    for name in names.words() {
      spots.push(Spot { cause, place: place_named(name), at: Vec(0, 0) })
    }
  }

  spots_text(spots)
}

test text_of_spots {
  "C", ""           => "corner C"
  "A C", ""         => "corners A and C"
  "", "B2 B2"       => "the gap near B2"
  "", "B2 D5 B2 A6" => "the gaps near B2, D5 and A6"
  "A C", "B2"       => "corners A and C, and the gap near B2"
  "A C D", "B2 A"   => "corners A, C and D, and the gaps near B2 and A"
}

test "a suggestion names together the corners that get one radius" {
  changes = [("A", 5.0), ("B", 20.0), ("C", 5.0), ("D", 3.5), ("A1", 20.0), ("B1", 20.0)].map(
    ((name, to)) => Rounding { place: place_named(name), from: 1, to }
  )
  expect changes_text(changes[..1]) == "A to R5"
  expect changes_text(changes[..3]) == "A and C to R5; B to R20"
  expect changes_text(changes) == "A and C to R5; B, A1 and B1 to R20; D to R3.5"
}
