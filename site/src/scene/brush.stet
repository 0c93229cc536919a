// Short ways to paint the shapes that the picture is made of.
import browser
import math { tau }

pub type Pen = CanvasRenderingContext2D

pub const ink = "#141c3c"
pub const gold = "#ffc83d"

// The top of the sky. style.css has it too, for what lies over the picture.
pub const zenith = "#070d26"

pub fn oval(pen: Pen, color: Str, x: F64, y: F64, radius_x: F64, radius_y: F64, tilt: F64 = 0.0) {
  pen.fill_style = color
  pen.begin_path()
  pen.ellipse(x, y, radius_x, radius_y, tilt, 0, tau)
  pen.fill()
}

pub fn dot(pen: Pen, color: Str, x: F64, y: F64, radius: F64) {
  oval(pen, color, x, y, radius, radius)
}

// `outline` is written as an SVG path.
pub fn shape(pen: Pen, color: Str, outline: Str) {
  pen.fill_style = color
  pen.fill(Path2D(outline))
}

pub fn line(pen: Pen, color: Str, width: F64, outline: Str) {
  pen.stroke_style = color
  pen.line_width = width
  pen.line_cap = :round
  pen.line_join = :round
  pen.stroke(Path2D(outline))
}

// A soft light. `rgb` is three numbers, such as "255 200 80".
pub fn glow(pen: Pen, rgb: Str, strength: F64, x: F64, y: F64, radius: F64) {
  light = pen.create_radial_gradient(x, y, 0, x, y, radius)
  light.add_color_stop(0, "rgb({rgb} / {strength})")
  light.add_color_stop(1, "rgb({rgb} / 0)")
  pen.fill_style = light
  pen.fill_rect(x - radius, y - radius, radius * 2.0, radius * 2.0)
}

// Has the next fill run through `colors`, evenly, from one height to another.
pub fn use_gradient(pen: Pen, top: F64, bottom: F64, colors: [Str]) {
  gradient = pen.create_linear_gradient(0, top, 0, bottom)
  for stop, color in colors {
    gradient.add_color_stop(F64(stop) / F64(colors.size - 1), color)
  }

  pen.fill_style = gradient
}

// Paints text with its middle at the point.
pub fn label(pen: Pen, color: Str, text: Str, x: F64, y: F64, size: F64) {
  pen.font = "700 {size}px 'Iowan Old Style', 'Palatino Linotype', Palatino, Georgia, serif"
  pen.text_align = :center
  pen.fill_style = color
  pen.fill_text(text, x, y + size * 0.34)
}

// Runs `paint` with the origin moved to a point, and then puts the pen back as it was.
pub fn at(pen: Pen, x: F64, y: F64, paint: fn()) {
  pen.save()
  pen.translate(x, y)
  paint()
  pen.restore()
}

// Begins a path that follows `height_at` from `left` to `-left`, and closes along `base`.
pub fn trace_band(pen: Pen, left: F64, base: F64, height_at: fn(F64) -> F64) {
  pen.begin_path()
  pen.move_to(left, base)
  var x = left
  while x < 8.0 - left {
    pen.line_to(x, height_at(x))
    x += 8.0
  }

  pen.line_to(x, base)
  pen.close_path()
}
