// Lengths that a proof has to compare are whole microns. The rest are millimeters, as floats.

pub fn to_mm(microns: Int) -> F64 { F64(microns) / 1000.0 }

pub fn to_microns(mm: F64) -> Int {
  (mm * 1000.0).round().to_int() else panic("a length isn't finite")
}

// Writes millimeters as a drawing does, with no trailing zeros: 12, 1.5 or 3.175.
pub fn mm_text(mm: F64) -> Text {
  microns = to_microns(mm)
  places = if microns % 1000 == 0 {
    0
  } else if microns % 100 == 0 {
    1
  } else if microns % 10 == 0 {
    2
  } else {
    3
  }

  to_mm(microns).to_fixed(places)
}

expect [0.0, 120.0, 1.5, 6.35, 3.175, 2.99999].map(mm_text)
  == ["0", "120", "1.5", "6.35", "3.175", "3"]

// The lengths that a person may enter for something, in millimeters.
pub data Span { least: F64, most: F64 }

pub fn Span.of_microns(least: Int, most: Int) -> Span {
  Span { least: to_mm(least), most: to_mm(most) }
}

pub fn Span.has(self, mm: F64) -> Bool { @least <= mm <= @most }

pub fn Span.words(self) -> Text { "from {mm_text(@least)} to {mm_text(@most)} mm" }

expect Span.of_microns(100, 200_000).words() == "from 0.1 to 200 mm"
