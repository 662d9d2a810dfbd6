import ./painting { disc, gray, is_close, paint, toward }

test "a lamp doesn't raise the background, even at the seam or a pole" {
  axis = each(toward(0.0, 0.0), toward(100.0, 40.0), toward(0.0, 90.0))
  wall = Rgb { red: 1.0, green: 2.0, blue: 3.0 }
  sky = paint(32, at => wall + gray(500.0) * disc(at, axis, 25.0))
  background = Background.of(sky)
  for cell in 0..sky.light.size {
    expect is_close(background.behind(sky.grid, cell), wall, 1e-9)
  }
}

test "the background follows the sky down to the horizon, and then the ground" {
  sky = paint(32, at => gray(if at.y > -0.1 { 50.0 } else { 1.0 }))
  background = Background.of(sky)
  for cell in 0..sky.light.size {
    height = sky.grid.center(cell).y
    if height > -0.1 {
      expect is_close(background.behind(sky.grid, cell), gray(50.0), 1e-9)
    }

    if height < -0.6 {
      expect is_close(background.behind(sky.grid, cell), gray(1.0), 1e-9)
    }
  }
}
