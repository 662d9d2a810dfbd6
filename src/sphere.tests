test "the middle of the picture is ahead, and its right half is to the right" {
  expect direction(tau / 2.0, 0.0).z.is_near(-1.0, 1e-12)
  expect direction(0.75 * tau, 0.0).x.is_near(1.0, 1e-12)
  expect direction(1.0, tau / 4.0).y.is_near(1.0, 1e-12)
}

test "a direction gives back its angles" {
  around = each(0.5, 90.0, 200.0, 359.5).to_radians()
  up = each(-89.0, 0.0, 30.0).to_radians()
  expect azimuth(direction(around, up)).is_near(around, 1e-9)
  expect elevation(direction(around, up)).is_near(up, 1e-9)
}
