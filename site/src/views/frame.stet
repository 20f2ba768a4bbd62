// How a block fits in the picture, which has the same shape and size whatever the block's are.
import ../geometry/vec { Vec }
import ../part/pocket { usual_block }
import ../state/editor

// The picture goes this far past the block, for the diamond and rings of a corner at its edge.
const margin = 6.0

// A mark's size is given in millimeters of the usual block. Multiplied by `scale`, it's as large on
// the screen with this one. `low` and `size` are the part of the plane that's in the picture.
pub data Frame { scale: F64, low: Vec, size: Vec }

pub fn Frame.around(block: Vec) -> Frame {
  scale = max(block.x / usual_block.x, block.y / usual_block.y)
  size = (usual_block + 2.0 * margin) * scale
  Frame { scale, low: (block - size) / 2.0, size }
}

pub fn Frame.shows(self, point: Vec) -> Bool {
  @low.x < point.x < @low.x + @size.x and @low.y < point.y < @low.y + @size.y
}

pub live picture = Frame.around(editor.current.pocket.block)

pub var window_width = Window.size().0

task follow_window {
  loop {
    await Window.wait_for(["resize"])
    @window_width = Window.size().0
  }
}

// A pixel's size in millimeters of the usual block. By style.css, the drawing has the window less
// its padding and a scroll bar, and less the report if that's beside it.
pub fn pixel_size(window: Int) -> F64 {
  pixels = max(window - if window > 960 { 480 } else { 40 }, 200)
  Frame.around(usual_block).size.x / F64(pixels)
}

expect Frame.around(Vec(160, 100)) == Frame { scale: 1, low: Vec(-6, -6), size: Vec(172, 112) }
expect Frame.around(Vec(10, 500)) == Frame { scale: 5, low: Vec(-425, -30), size: Vec(860, 560) }
expect Frame.around(Vec(320, 10)) == Frame { scale: 2, low: Vec(-12, -107), size: Vec(344, 224) }
