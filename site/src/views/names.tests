import ../planning/fixtures { job_on_random_block, random_job }

test "every corner of any pocket can be named inside the picture" (seed: u32) {
  drawn = each(random_job(seed), job_on_random_block(seed)).pocket
  picture = Frame.around(drawn.block)
  (low, high) = (picture.low - 0.001, picture.low + picture.size + 0.001)
  size = font_size(each(320, 390, 1280)) * picture.scale
  labels = labels_for(drawn, drawn.places(), size)
  expect labels.map(label => label.place) == drawn.places()
  for label in labels {
    box = box_around(label.at, half_extent(label.text, size))
    expect low.x < box.x and box.x + box.width < high.x
    expect low.y < box.y and box.y + box.height < high.y
  }
}
