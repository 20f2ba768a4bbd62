import ./fixtures { job_for, tray }

test "the smallest cutter is painted first, and each at its own width" {
  made = Plan(job_for(tray(0, 6, 6, 6)))
  expect Shading(made).sweeps.map(sweep => (sweep.step, sweep.width))
    == [(2, 3000), (1, 6000), (0, 12_000)]
}

test "with no cutter that's long enough, nothing is painted over the mark" {
  drawn = tray(6, 6, 6, 6)
  expect Shading(Plan(job_for(drawn, depth: 36_001)))
    == Shading { uncut: drawn.floor(), sweeps: [] }
}
