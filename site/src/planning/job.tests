import ./fixtures { job_for, tray, tray_with_gap }

test "a job takes a sound pocket, and says what's wrong with a flawed one" {
  order = job_for(tray(6, 6, 6, 6), depth: 5000)
  expect order.with_pocket(tray_with_gap(1)) == job_for(tray_with_gap(1), depth: 5000)
  expect order.with_pocket(tray_with_gap(0)) fails :walls_meet
  expect order.with_pocket(tray(6, 6, 6, -1)) fails :bad_radius
}
