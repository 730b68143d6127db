// The leafy shapes that trees, bushes and the backdrop are built from.
import browser
import math { pi, tau }
import ./brush { Pen }
import ./space { Point, heading, point, scatter }

pub table Leaves | shade: Literal | body: Literal | light: Literal {
  emerald        | "#14513c"      | "#217a4b"     | "#49a75a"
  lime           | "#2b6a35"      | "#4f9a3c"     | "#93c950"
  teal           | "#0f4a44"      | "#1a7060"     | "#3c9f78"
  gold           | "#a8681a"      | "#e5a426"     | "#fbd558"
}

// Here and there, an ipê is in yellow flower.
pub fn leaves_for(seed: Int) -> Leaves {
  if scatter(seed, 40) > 0.86 { :gold } else { Leaves.all[seed % 3] }
}

// A wide, flat mass of leaves with a scalloped edge.
pub fn add_cloud(pen: Pen, center: Point, radius: F64, seed: Int) {
  brush.add_oval(pen, center, radius * 0.8, radius * 0.45)
  for index in 0..9 {
    around = heading(tau * F64(index) / 9.0 + scatter(seed, 1))
    size = radius * (0.25 + 0.12 * scatter(seed, index))
    brush.add_oval(pen, center + point(around.x * 0.7, around.y * 0.34) * radius, size, size * 0.8)
  }
}

// A cloud of leaves that's lit from the upper left.
pub fn draw_crown(pen: Pen, center: Point, radius: F64, leaves: Leaves, seed: Int) {
  for (shift, size, color) in [
    (Point {}, 1.0, leaves.shade),
    (point(-0.05, -0.12), 0.88, leaves.body),
    (point(-0.18, -0.27), 0.52, leaves.light),
  ] {
    pen.begin_path()
    add_cloud(pen, center + shift * radius, radius * size, seed)
    brush.fill(pen, color)
  }

  pen.begin_path()
  for index in 0..7 {
    spot = center
      + point(scatter(seed, index + 11) - 0.45, scatter(seed, index + 23) * 0.3 - 0.1)
        * (radius * 1.3)
    brush.add_leaf(pen, spot, spot + point(0.1, 0.05), 0.4)
  }

  brush.fill(pen, leaves.light)
}

// An arching palm frond, with leaflets down both sides.
pub fn add_frond(pen: Pen, stem: Point, angle: F64, length: F64, leaflets: Int = 8) {
  for step in 1..=leaflets {
    part = F64(step) / F64(leaflets)
    spot = stem + heading(angle) * (length * part * 0.85) + point(0.0, length * 0.4 * part * part)
    along = (heading(angle) + point(0.0, 0.9 * part)).angle()
    size = length * 0.3 * (0.45 + (part * pi * 0.85).sin() * 0.55)
    for side in [-0.7, 0.7] {
      brush.add_leaf(pen, spot, spot + heading(along + side) * size, 2.2 / F64(leaflets))
    }
  }
}

// Long leaves that fan out upward from one point.
pub fn add_fan(pen: Pen, stem: Point, length: F64, count: Int) {
  for index in 0..count {
    spread = F64(index) / F64(count - 1) - 0.5
    tip = stem + heading(-pi / 2.0 + spread * 2.5) * (length * (1.0 - spread.abs() * 0.4))
    brush.add_leaf(pen, stem, tip, 0.26)
  }
}
