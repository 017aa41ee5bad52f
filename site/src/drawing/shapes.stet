// The few shapes that every picture is made of.
import browser
import math { tau }
import ./color { Color }

pub type Pen = CanvasRenderingContext2D

pub fn box(pen: Pen, x: F64, y: F64, width: F64, height: F64, fill: Str, rounding: F64 = 0.0) {
  pen.fill_style = fill
  pen.begin_path()
  pen.round_rect(x, y, width, height, rounding)
  pen.fill()
}

pub fn disc(pen: Pen, x: F64, y: F64, radius: F64, fill: Str) {
  pen.fill_style = fill
  pen.begin_path()
  pen.arc(x, y, radius, 0, tau)
  pen.fill()
}

// `share` is how much of the ring to draw, clockwise from the top.
pub fn ring(pen: Pen, x: F64, y: F64, radius: F64, stroke: Str, width: F64, share: F64 = 1.0) {
  pen.stroke_style = stroke
  pen.line_width = width
  pen.begin_path()
  pen.arc(x, y, radius, -tau / 4.0, tau * (share - 0.25))
  pen.stroke()
}

pub fn polygon(pen: Pen, corners: [(F64, F64)], fill: Str) {
  pen.fill_style = fill
  pen.begin_path()
  for (x, y) in corners { pen.line_to(x, y) }
  pen.fill()
}

pub fn glow(pen: Pen, x: F64, y: F64, radius: F64, tint: Color, opacity: F64) {
  fade = pen.create_radial_gradient(x, y, 0, x, y, radius)
  fade.add_color_stop(0, tint.css(opacity: opacity))
  fade.add_color_stop(0.4, tint.css(opacity: opacity * 0.3))
  fade.add_color_stop(1, tint.css(opacity: 0.0))
  pen.fill_style = fade
  pen.fill_rect(x - radius, y - radius, 2.0 * radius, 2.0 * radius)
}

// Centered text with a dark edge, so that it can be read by day and by night.
pub fn label(pen: Pen, x: F64, y: F64, text: Str, fill: Str, size: F64 = 11.0) {
  pen.font = "600 {size}px system-ui, sans-serif"
  pen.text_align = :center
  pen.text_baseline = :middle
  pen.line_join = :round
  pen.line_width = 3
  pen.stroke_style = "#140f26cc"
  pen.stroke_text(text, x, y)
  pen.fill_style = fill
  pen.fill_text(text, x, y)
}

pub fn stars(pen: Pen, width: F64, height: F64, count: Int, opacity: F64) {
  pen.fill_style = "#dfe4ff"
  for index in 0..count {
    seed = F64(index)
    brightness = scatter(seed + 0.7)
    pen.global_alpha = opacity * (0.15 + 0.7 * brightness * brightness)
    pen.fill_rect(
      scatter(seed) * width,
      scatter(seed + 0.3) * height,
      0.8 + brightness,
      0.8 + brightness,
    )
  }

  pen.global_alpha = 1
}

// A number from 0 to 1 that looks random, but is always the same for a seed.
pub fn scatter(seed: F64) -> F64 { ((seed * 127.1 + 3.7).sin() * 43_758.5453).floor_mod(1.0) }
