test "the quick exponential matches the plain one" {
  for tenths in 0..=1280 {
    x = -F64(tenths) / 10.0
    expect exp_of_negative(x).is_near(x.exp(), 1e-12)
      and exp_of_negative(x).is_near(x.exp(), 0.01 * x.exp())
  }
}

test "a lobe is recovered from its mean direction" {
  axis = sphere.direction(1.0, 0.5)
  sharpness = each(0.01, 1.0, 3.0, 10.0, 60.0)
  glow = Glow.with_mean(axis * mean_length(sharpness))
  expect (glow.axis - axis).length() < 1e-9 and glow.sharpness.is_near(sharpness, 0.001 * sharpness)
}

test "even light has no sharpness, and a point has the most" {
  axis = sphere.direction(1.0, 0.5)
  expect Glow.with_mean(axis * 0.0).sharpness == 0.0
  expect Glow.with_mean(axis).sharpness == max_sharpness
}
