test "a place is found again from where it appears" (x: u8, y: u8, height: u8) {
  place = point(F64(x) / 7.0, F64(y) / 7.0)
  expect (unproject(project(place, F64(height)), F64(height)) - place).length() < 0.000001
}

test "the forest fits on a canvas of any shape" {
  canvas = each(point(1200.0, 600.0), point(390.0, 520.0), point(700.0, 200.0))
  camera = Camera.fitting(Grid { width: 12, size: 108 }, canvas)
  for corner in [point(0.0, 0.0), point(12.0, 0.0), point(0.0, 9.0), point(12.0, 9.0)] {
    pixel = camera.to_canvas(project(corner, each(bedrock, 5.0)))
    expect 0.0 < pixel.x < canvas.x and 0.0 < pixel.y < canvas.y
  }
}
