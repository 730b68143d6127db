// Small helpers for drawing on a canvas.
import browser
import math { tau }
import ./outline { Outline }
import ./space { Point, point, project }

pub type Pen = CanvasRenderingContext2D

pub fn add_line(pen: Pen, points: [Point]) {
  for at, next in points {
    if at == 0 { pen.move_to(next.x, next.y) } else { pen.line_to(next.x, next.y) }
  }
}

pub fn add_shape(pen: Pen, points: [Point]) {
  add_line(pen, points)
  pen.close_path()
}

pub fn add_oval(pen: Pen, center: Point, width: F64, height: F64, tilt: F64 = 0.0) {
  pen.move_to(center.x + width * tilt.cos(), center.y + width * tilt.sin())
  pen.ellipse(center.x, center.y, width, height, tilt, 0, tau)
}

// A pointed leaf, whose `width` is a fraction of its length.
pub fn add_leaf(pen: Pen, stem: Point, tip: Point, width: F64) {
  middle = stem.toward(tip, 0.45)
  across = point(stem.y - tip.y, tip.x - stem.x) * width
  pen.move_to(stem.x, stem.y)
  pen.quadratic_curve_to(middle.x + across.x, middle.y + across.y, tip.x, tip.y)
  pen.quadratic_curve_to(middle.x - across.x, middle.y - across.y, stem.x, stem.y)
}

// Begins a path round an outline that lies flat at this height.
pub fn trace_flat(pen: Pen, shape: Outline, height: F64) {
  pen.begin_path()
  for ring in shape { add_shape(pen, ring.map(place => project(place, height))) }
}

pub fn flat_box(from: Point, to: Point, height: F64) -> List<Point> {
  [from, point(to.x, from.y), to, point(from.x, to.y)].map(corner => project(corner, height))
}

pub fn fill(pen: Pen, color: Str) {
  pen.fill_style = color
  pen.fill()
}

pub fn stroke(pen: Pen, color: Str, width: F64) {
  pen.stroke_style = color
  pen.line_width = width
  pen.stroke()
}

pub fn oval(pen: Pen, center: Point, width: F64, height: F64, color: Str) {
  pen.begin_path()
  add_oval(pen, center, width, height)
  fill(pen, color)
}

pub fn line(pen: Pen, points: [Point], color: Str, width: F64) {
  pen.begin_path()
  add_line(pen, points)
  stroke(pen, color, width)
}

pub fn curve(pen: Pen, from: Point, bend: Point, to: Point, color: Str, width: F64) {
  pen.begin_path()
  pen.move_to(from.x, from.y)
  pen.quadratic_curve_to(bend.x, bend.y, to.x, to.y)
  stroke(pen, color, width)
}

// Browsers set tiny fonts badly, so this sets a large one and shrinks it.
pub fn label(pen: Pen, text: Str, center: Point, size: F64, color: Str) {
  pen.save()
  pen.translate(center.x, center.y)
  pen.scale(size / 20.0, size / 20.0)
  pen.font = "bold 20px system-ui, sans-serif"
  pen.text_align = :center
  pen.fill_style = color
  pen.fill_text(text, 0, 7)
  pen.restore()
}
