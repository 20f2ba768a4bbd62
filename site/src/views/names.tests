import test_tabs { BrowserTab, css }
import ../page_tests/screen { drawing, open_with }
import ../part/outline { Outline }
import ../planning/fixtures { job_for, job_on_random_block, random_job }
import ../samples { Sample }

const names = css("#drawing text")

// A line of text is up to a fifth higher than its font's size.
fn check_names(tab: BrowserTab) {
  frame = tab.bounding_box(drawing)
  size = tab.attribute(css("#drawing g[font-size]"), "font-size")?.to_float() else 0.0
  expect size * frame.width / 172.0 >= 10.0
  for box in tab.bounding_boxes(names) {
    expect box.height >= 10.0
    expect frame.x <= box.x and box.x + box.width <= frame.x + frame.width
    expect frame.y <= box.y and box.y + box.height <= frame.y + frame.height
  }
}

test "at any width, names are at least 10 pixels high, and stay in the picture" with test_tabs {
  // The pocket fills the block, or else it's a rhombus that touches the middle of each edge.
  shape = each(
    Outline([(0, 0, 0), (160, 0, 0.25), (160, 100, 12.75), (0, 100, 1)]),
    Outline([(0, 50, 0.25), (80, 0, 0), (160, 50, 10.25), (80, 100, 1)]),
  )
  tab = open_with(job_for(Pocket { outlines: [shape] }))
  for width in [320, 390, 600, 768, 960, 961, 1100, 1280, 1920] {
    tab.resize(width, 900)
    check_names(tab)

    // A ring is painted over a name, and would hide its letter.
    for ring in tab.bounding_boxes(css(".ring.out-of-reach")) {
      expect not tab.bounding_boxes(names).any(box => box.overlaps(ring))
    }
  }
}

test "on any block, names are at least 10 pixels high, and stay in the picture" with test_tabs {
  block = each(Vec(10, 10), Vec(500, 500), Vec(10, 500), Vec(500, 10))
  tab = open_with(job_for(Pocket { outlines: [Outline.box(Vec(0, 0), block, 0.25)], block }))
  for width in [320, 390, 961, 1920] {
    tab.resize(width, 900)
    expect tab.count(names) == 4
    check_names(tab)
  }
}

test "on a phone, no example's names run into one another or a diamond" with test_tabs {
  tab = open_with(Sample.all[each(0..Sample.all.size)].job())
  tab.resize(390, 800)
  check_names(tab)
  boxes = tab.bounding_boxes(names)
  for i, box in boxes {
    expect not (boxes[..i] + tab.bounding_boxes(css(".grab-corner"))).any(
      other => other.overlaps(box)
    )
  }
}

test "missed metal never hides a name, and a name never hides a ring" with test_tabs {
  tab = open_with(Sample.too_deep.job())
  expect tab.count(css(".missed ~ g[font-size] ~ .ring")) == 6
}

test "every corner of any pocket can be named inside the picture" (seed: u32) {
  drawn = each(random_job(seed), job_on_random_block(seed)).pocket
  picture = Frame.around(drawn.block)
  (low, high) = (picture.low - 0.001, picture.low + picture.size + 0.001)
  size = font_size(each(320, 390, 1280)) * picture.scale
  labels = labels_for(drawn, drawn.places(), size)
  expect labels.map(label => label.place) == drawn.places()
  for label in labels {
    box = box_around(label.at, half_extent(label.text, size))
    expect low.x < box.x and box.x + box.width < high.x
    expect low.y < box.y and box.y + box.height < high.y
  }
}
