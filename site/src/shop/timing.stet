// A rough model of how long milling takes. A small cutter is slow three times over: it feeds more
// slowly, its passes are closer together, and it needs more layers to reach the floor.
import json { Json }
import ../geometry/units { to_mm }
import ./cutter { Cutter, Depth }

// `feed` is in cutter diameters a minute, and `layer` is the deepest cut, in diameters.
pub table Metal | label: Str | feed: F64 | layer: F64 {
  aluminum      | "Aluminum" | 120.0     | 0.5
  steel         | "Steel"    | 60.0      | 0.3
  titanium      | "Titanium" | 25.0      | 0.2
}

pub Metal is Json

// To load a cutter and measure it.
const change_seconds = 90.0

// To lift out of one patch and go down into the next.
const hop_seconds = 2.0

// The metal that a cutter cuts. It clears `area`, and goes once round each patch of that.
pub data Work { area: F64, perimeter: F64, patches: Int }

// A cutter that's over three diameters long bends, so it has to take thinner layers.
pub fn layer_count(tool: Cutter, depth: Depth, metal: Metal) -> Int {
  stiffness = min(3.0 * F64(tool.diameter) / F64(tool.reach), 1.0).powi(2)
  layers = to_mm(depth) / (to_mm(tool.diameter) * metal.layer * stiffness)
  layers.round_to(6).ceil().to_int_clamped(low: 1)
}

pub fn seconds_for(tool: Cutter, work: Work, depth: Depth, metal: Metal) -> F64 {
  distance = work.area / tool.stepover() + work.perimeter
  speed = to_mm(tool.diameter) * metal.feed / 60.0
  each_layer = distance / speed + F64(work.patches) * hop_seconds
  change_seconds + F64(layer_count(tool, depth, metal)) * each_layer
}

test "a cutter that's twice as long takes four times the layers" {
  expect layer_count(Cutter { diameter: 10_000, reach: 20_000 }, 18_000, :steel) == 6
  expect layer_count(Cutter { diameter: 10_000, reach: 30_000 }, 18_100, :steel) == 7
  expect layer_count(Cutter { diameter: 10_000, reach: 60_000 }, 18_000, :steel) == 24
}

test "time is a tool change, and then each layer's cutting and hopping" {
  // Each of 6 layers has 1,000 + 300 mm to go at 10 mm a second, and 2 hops.
  work = Work { area: 4000, perimeter: 300, patches: 2 }
  seconds = seconds_for(Cutter { diameter: 10_000, reach: 30_000 }, work, 18_000, :steel)
  expect seconds.is_near(90.0 + 6.0 * 134.0, 1e-9)
}
