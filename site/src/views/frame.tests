import test_tabs { BrowserTab, css }
import ../page_tests/screen { any_block, drawing, open_example, open_on }

with test_tabs

fn mark_sizes(tab: BrowserTab) -> List<F64> {
  [".ring.out-of-reach", ".grab-corner", "#drawing text", "#drawing"].map(
    mark => tab.bounding_boxes(css(mark))[0].height
  )
}

test "rings, diamonds, names and the picture are as large on the screen with any block" {
  usual = mark_sizes(open_example(:sharp_corners))
  for i, size in mark_sizes(open_on(any_block())) { expect size.is_near(usual[i], 0.6) }
}

test "the block keeps its shape, and fills the picture one way with its marks in sight" {
  block = any_block()
  tab = open_on(block)
  (whole, metal) = (tab.bounding_box(drawing), tab.bounding_box(css(".block")))
  expect (metal.width / metal.height / (block.x / block.y)).is_near(1, 0.01)
  expect max(metal.width / whole.width, metal.height / whole.height) > 0.89
  for box in tab.bounding_boxes(css(".block, .grab-corner, .ring")) {
    expect whole.x <= box.x and box.x + box.width <= whole.x + whole.width
    expect whole.y <= box.y and box.y + box.height <= whole.y + whole.height
  }
}
