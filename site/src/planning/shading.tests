import ./fixtures { allowing, job_for, tray }

test "the smallest cutter is painted first, and each at its own width" {
  made = Plan(job_for(tray(0, 6, 6, 6)))
  expect Shading(made).sweeps.map(sweep => (sweep.step, sweep.width))
    == [(2, 3000), (1, 6000), (0, 12_000)]
}

test "with no cutter that's long enough, nothing is painted over the mark" {
  drawn = tray(6, 6, 6, 6)
  expect Shading(Plan(job_for(drawn, depth: 36_001)))
    == Shading { uncut: drawn.floor(), skips: [], sweeps: [] }
}

test "skipped metal is painted by as many smaller cutters as it would take to clear it" {
  (radius, allowance, widths) = each(
    (0.0, 0, List<Int>()),
    (0.0, 2, [3000]),
    (0.0, 1000, [6000, 3000]),
    (3.0, 1000, [6000]),
    (6.0, 1000, List<Int>()),
  )
  made = Plan(allowing(job_for(tray(radius, 6, 6, 6)), allowance))
  expect Shading(made).skips.map(skip => Int(skip.width)) == widths
}
