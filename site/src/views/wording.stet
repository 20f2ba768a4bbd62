// How the report puts figures, corners and cutters into words.
import ../geometry/units { mm_text }
import ../planning/advice { Suggestion }
import ../planning/blame { Cause, Rounding, Spot }
import ../planning/job { Usd }
import ../shop/cutter { Cutter }

pub fn saving_text(now: Usd, then: Usd) -> Text {
  if then == now { return "same price" }
  if then < now { "saves ${now - then}" } else { "adds ${then - now}" }
}

pub fn time_text(seconds: Int) -> Text { "{(F64(seconds) / 60.0).to_fixed(1)} min" }

pub fn area_text(area: F64) -> Text {
  if area < 0.1 { "under 0.1 mm²" } else { "{area.to_fixed(1)} mm²" }
}

fn distinct(names: [Text]) -> List<Text> {
  var found = List<Text>()
  for name in names {
    if not found.has(name) { found.push(name) }
  }

  found
}

// "A", "A and C", or "A, C and D".
fn list_text(names: [Text]) -> Text {
  if names.size < 2 { return names.join("") }
  "{names[..names.size - 1].join(", ")} and {names[names.size - 1]}"
}

// A gap may leave a patch on each of its walls, and is only named once.
pub fn spots_text(spots: [Spot]) -> Text {
  var phrases = List<Text>()
  for cause in Cause.all {
    names = distinct(spots.filter(spot => spot.cause == cause).map(spot => spot.place.name()))
    if not names.is_empty() {
      phrases.push("{noun_for(cause, names.size)} {list_text(names)}")
    }
  }

  phrases.join(", and ")
}

table noun_for(cause: Cause, count: Int) -> Str {
  :corner | 1 => "corner"
  :corner | _ => "corners"
  :gap    | 1 => "the gap near"
  :gap    | _ => "the gaps near"
}

// The corners that get one radius are named together, in the order of each group's first corner.
pub fn changes_text(changes: [Rounding]) -> Text {
  var groups = Map<Text, List<Text>>()
  for change in changes {
    groups.get_or_insert(mm_text(change.to), []).push(change.place.name())
  }

  groups.map((radius, names) => "{list_text(names)} to R{radius}").join("; ")
}

fn cutters_text(cutters: [Cutter], joint: Str) -> Text {
  cutters.map(tool => tool.name()).join(joint)
}

// What a suggestion is for, and the cutters that it would take.
pub fn gain_text(idea: Suggestion) -> Text {
  uses = "Uses {cutters_text(idea.outcome.cutters, " → ")}."
  if idea.dropped.is_empty() { return "Reaches more metal. {uses}" }
  "Drops {cutters_text(idea.dropped, ", ")}. {uses}"
}
