// Shapes that several parts of the picture draw.
import browser
import math { tau }
import ../rules/vector { Vector }
import ./camera { Camera, Point }
import ./palette { Color }

pub type Pen = CanvasRenderingContext2D

// Adds a line through the points to the pen's path, and leaves a gap for any that's out of sight.
pub fn trace_line(pen: Pen, points: [Point?]) {
  var is_down = false
  for point in points {
    if point is some(at) {
      if is_down { pen.line_to(at.x, at.y) } else { pen.move_to(at.x, at.y) }
    }

    is_down = point is not none
  }
}

// Draws nothing unless every corner is in sight.
pub fn fill_shape(pen: Pen, corners: [Point?], color: Str) {
  if corners.any(corner => corner is none) { return }
  pen.fill_style = color
  pen.begin_path()
  trace_line(pen, corners)
  pen.fill()
}

pub fn fill_circle(pen: Pen, at: Point, radius: F64, color: Str) {
  pen.fill_style = color
  pen.begin_path()
  pen.arc(at.x, at.y, radius, 0, tau)
  pen.fill()
}

// A dark edge lets a gold ring show on a gold crest.
pub fn stroke_boldly(pen: Pen, color: Str) {
  pen.stroke_style = "rgb(8 16 32 / 0.5)"
  pen.line_width = 5
  pen.stroke()
  pen.stroke_style = color
  pen.line_width = 2.5
  pen.stroke()
}

// A soft spot of color, which is `squash` times as tall as it's wide.
pub fn glow(pen: Pen, at: Point, radius: F64, color: Color, opacity: F64, squash: F64 = 1.0) {
  fade = pen.create_radial_gradient(0, 0, 0, 0, 0, radius)
  fade.add_color_stop(0, color.css(opacity))
  fade.add_color_stop(0.4, color.css(opacity * 0.42))
  fade.add_color_stop(0.7, color.css(opacity * 0.12))
  fade.add_color_stop(1, color.css(0.0))
  pen.save()
  pen.transform(1, 0, 0, squash, at.x, at.y)
  pen.fill_style = fade
  pen.fill_rect(-radius, -radius, 2.0 * radius, 2.0 * radius)
  pen.restore()
}

// A number from 0 to 1 that looks random, but is the same in every frame.
pub fn scatter(index: Int, salt: F64) -> F64 {
  ((F64(index) * 12.9898 + salt * 78.233).sin() * 43758.5453).floor_mod(1.0)
}

// The places round a circle that lies flat on the water.
pub fn ring(middle: Vector, radius: F64) -> List<Vector> {
  circle.map(spoke => middle + spoke * radius)
}

pub fn trace_ring(pen: Pen, camera: Camera, middle: Vector, height: F64, radius: F64) {
  trace_line(pen, ring(middle, radius).map(rim => camera.project(rim, height: height)))
}

const circle = List.filled_by(49, step => Vector.toward(7.5 * F64(step)))
