import test_tabs { BrowserTab, css }
import ../page_tests/screen { drawing, open_example, open_with, picked_in, pull, saved_job_in }
import ../part/outline { Outline }
import ../part/pocket { Pocket }
import ../planning/fixtures { job_for }
import ./layout { diamonds_of }

with test_tabs

// The pocket has sharp corners, and leaves a tenth of the block on each side.
fn open_on(block: Vec) -> BrowserTab {
  open_with(job_for(Pocket { outlines: [Outline.box(block * 0.1, block * 0.9, 0)], block }))
}

fn any_block() -> Vec { each(Vec(10, 10), Vec(500, 500), Vec(10, 500), Vec(500, 10)) }

fn mark_sizes(tab: BrowserTab) -> List<F64> {
  [".ring.out-of-reach", ".grab-corner", "#drawing text", "#drawing"].map(
    mark => tab.bounding_boxes(css(mark))[0].height
  )
}

test "rings, diamonds, names and the picture are as large on the screen with any block" {
  usual = mark_sizes(open_example(:sharp_corners))
  for i, size in mark_sizes(open_on(any_block())) { expect size.is_near(usual[i], 0.6) }
}

test "the block keeps its shape, and fills the picture one way with its marks in sight" {
  block = any_block()
  tab = open_on(block)
  (whole, metal) = (tab.bounding_box(drawing), tab.bounding_box(css(".block")))
  expect (metal.width / metal.height / (block.x / block.y)).is_near(1, 0.01)
  expect max(metal.width / whole.width, metal.height / whole.height) > 0.89
  for box in tab.bounding_boxes(css(".block, .grab-corner, .ring")) {
    expect whole.x <= box.x and box.x + box.width <= whole.x + whole.width
    expect whole.y <= box.y and box.y + box.height <= whole.y + whole.height
  }
}

test "an island that's tiny on the screen is picked at its middle, and each corner by its diamond" {
  tab = open_on(Vec(500, 500))
  tab.click("Add an island")
  drawn = saved_job_in(tab).pocket
  (low, high) = drawn.outlines[1].bounds()
  targets = [
    ("island A1", (low + high) / 2.0),
    ("corner A1", low - 10.0),
    ("corner C1", high + 10.0),
  ]
  for (handle, at) in targets {
    pull(tab, at, at)
    expect picked_in(tab) == handle
  }
}

test "on any block, a corner keeps up with the pointer" {
  block = any_block()
  tab = open_on(block)
  from = diamonds_of(saved_job_in(tab).pocket)[2].at
  pull(tab, from, from + block * 0.1)
  expect saved_job_in(tab).pocket.outlines[0].point(2) == block
}
