import ../planning/fixtures { job_on_random_block }

test "at any zoom, a slim island's handle covers its heart, and no other island's" (seed: u32) {
  set_time_limit(120s)
  drawn = job_on_random_block(seed).pocket
  hearts = drawn.floor().loops[1..].map(walls => {
    Region { loops: [walls] }.inverted().shrunk(depth_of(walls) * 0.99).edges()[0].middle()
  })

  for reach in [0.16, 0.7, 1.3, 3.0] {
    for i, fit in fits_of(drawn, reach * Frame.around(drawn.block).scale)[1..] {
      core = fit.core else continue
      for other, heart in hearts { expect core.contains(heart) == (other == i) }
    }
  }
}
