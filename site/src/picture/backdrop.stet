// The misty forest behind the whole page. It's drawn in CSS pixels, and only when the window
// changes.
import browser
import math { pi }
import ./brush { Pen }
import ./foliage
import ./hour { Hour }
import ./space { Point, point, scatter }

pub fn draw(pen: Pen, size: Point, light: Hour) {
  air = pen.create_radial_gradient(size.x * 0.42, 0, 0, size.x * 0.42, 0, size.length() * 0.72)
  air.add_color_stop(0, light.sun)
  air.add_color_stop(0.28, light.haze)
  air.add_color_stop(0.62, light.shade)
  air.add_color_stop(1, light.depths)
  pen.fill_style = air
  pen.fill_rect(0, 0, size.x, size.y)

  for depth in 0..3 { draw_rank_of_trees(pen, size, depth) }
  draw_sunbeams(pen, size)
  draw_gloom(pen, size)
  draw_near_fronds(pen, size)
}

// Each rank is nearer, darker and taller than the one before.
fn draw_rank_of_trees(pen: Pen, size: Point, depth: Int) {
  nearness = F64(depth)
  spacing = size.y * (0.13 + 0.11 * nearness)
  pen.begin_path()
  for index in 0..(size.x / spacing).to_int_clamped(0, 60) + 2 {
    seed = depth * 100 + index
    x = (F64(index) - scatter(seed, 0) * 0.7) * spacing
    top = point(x, size.y * (0.3 - 0.15 * nearness + 0.12 * scatter(seed, 1)))
    radius = spacing * 0.04
    foot = point(x + (scatter(seed, 2) - 0.5) * spacing * 0.3, size.y)
    across = point(radius, 0.0)
    brush.add_shape(pen, [top - across, top + across, foot + across * 1.8, foot - across * 1.8])
    foliage.add_cloud(pen, top, spacing * 0.55, seed)
    foliage.add_cloud(pen, top + point(spacing * 0.3, spacing * 0.3), spacing * 0.32, seed + 1)
  }

  brush.fill(pen, "rgb(10 50 62 / {0.13 + 0.07 * nearness})")
}

fn draw_sunbeams(pen: Pen, size: Point) {
  light = pen.create_linear_gradient(0, 0, 0, size.y * 0.85)
  light.add_color_stop(0, "rgb(255 248 200 / 0.2)")
  light.add_color_stop(1, "rgb(255 248 200 / 0)")
  pen.fill_style = light
  for index in 0..6 {
    x = size.x * (0.24 + 0.075 * F64(index))
    width = size.x * (0.008 + 0.025 * scatter(index, 9))
    far = x + (x - size.x * 0.3) * 1.6
    pen.begin_path()
    brush.add_shape(pen, [
      point(x, 0.0),
      point(x + width, 0.0),
      point(far + width * 4.0, size.y),
      point(far, size.y),
    ])
    pen.fill()
  }
}

fn draw_gloom(pen: Pen, size: Point) {
  gloom = pen.create_linear_gradient(0, size.y * 0.4, 0, size.y)
  gloom.add_color_stop(0, "rgb(6 34 40 / 0)")
  gloom.add_color_stop(1, "rgb(6 34 40 / 0.92)")
  pen.fill_style = gloom
  pen.fill_rect(0, 0, size.x, size.y)
}

fn draw_near_fronds(pen: Pen, size: Point) {
  pen.begin_path()
  for index in 0..3 {
    angle = 0.5 + 0.45 * F64(index)
    length = min(size.x, size.y) * (0.3 + 0.12 * scatter(index, 1))
    foliage.add_frond(pen, point(-20.0, size.y), -angle, length, leaflets: 20)
    foliage.add_frond(pen, point(size.x + 20.0, size.y), angle - pi, length, leaflets: 20)
  }

  brush.fill(pen, "#052227")
}
