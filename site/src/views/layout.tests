import ../planning/fixtures { job_on_random_block }

test "at any zoom, a slim island's handle covers its heart, and no other island's" (seed: u32) {
  set_time_limit(120s)
  drawn = job_on_random_block(seed).pocket
  hearts = drawn.floor().loops[1..].map(walls => {
    Region { loops: [walls] }.inverted().shrunk(half_thickness_of(walls) * 0.99).edges()[0].middle()
  })

  for half_width in [0.16, 0.7, usual_half_width, 3.0] {
    for i, handles in Layout(drawn, half_width * Frame.around(drawn.block).scale).outlines[1..] {
      if not handles.is_slim { continue }
      core = handles.core else panic("an island has a core")
      for other, heart in hearts { expect core.area.contains(heart) == (other == i) }
    }
  }
}
