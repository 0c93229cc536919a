// The night, the mountains, the snow and the tunnel. They slide past as the lemmings walk, and
// `walked` is how far that has been.
import browser
import ./brush { Pen, at, dot, glow, line, oval, shape, trace_band, use_gradient, zenith }
import ./stage { Stage, depth, fraction, horizon, scatter }

pub const tunnel_floor = 182.0

pub fn draw_night(pen: Pen, stage: Stage, time: F64) {
  use_gradient(pen, stage.top(), horizon, [zenith, "#101c4a", "#2b4583"])
  pen.fill_rect(stage.left(), stage.top(), stage.width, stage.height)
  draw_aurora(pen, stage, time, horizon - 120.0, "90 240 190")
  draw_aurora(pen, stage, time * 0.7 + 40.0, horizon - 175.0, "150 130 255")
}

fn draw_aurora(pen: Pen, stage: Stage, time: F64, hem: F64, rgb: Str) {
  pen.save()
  use_gradient(pen, -130.0, 12.0, [
    "rgb({rgb} / 0)",
    "rgb({rgb} / 0.04)",
    "rgb({rgb} / 0.1)",
    "rgb({rgb} / 0.2)",
    "rgb({rgb} / 0.42)",
    "rgb({rgb} / 0)",
  ])

  // Each ray is a whole number of pixels wide, or there would be seams between them.
  ray_width = (4.0 * stage.scale).ceil() / stage.scale
  var x = stage.left()
  while x < -stage.left() {
    y = hem + 34.0 * (x / 190.0 + time * 0.13).sin() + 13.0 * (x / 71.0 - time * 0.21).sin()
    pen.global_alpha = 0.5 + 0.36 * (x / 130.0 - time * 0.3).sin() + 0.08 * (x / 13.0 + time).sin()
    pen.translate(0, y)
    pen.fill_rect(x, -130, ray_width, 142)
    pen.translate(0, -y)
    x += ray_width
  }

  pen.restore()
}

// It's low in the sky, so that the mountains sometimes cover part of it.
pub fn draw_moon(pen: Pen, stage: Stage) {
  at(pen, max(stage.left() * 0.72, -440.0), horizon - 76.0, () => {
    glow(pen, "255 240 200", 0.45, 0.0, 0.0, 130.0)
    dot(pen, "#fff4d2", 0.0, 0.0, 36.0)
    dot(pen, "#f0dfae", -12.0, -12.0, 8.0)
    dot(pen, "#f0dfae", 14.0, -2.0, 5.5)
    dot(pen, "#f0dfae", -2.0, 14.0, 4.0)
  })
}

pub fn draw_mountains(pen: Pen, stage: Stage, walked: F64) {
  trace_band(pen, stage.left(), 0.0, x => horizon - 14.0 - peaks(x + walked * 0.04) * 74.0)
  use_gradient(pen, horizon - 90.0, horizon, ["#8fa7dc", "#465f9f", "#354c8b"])
  pen.fill()
  trace_band(pen, stage.left(), 0.0, x => horizon - peaks(x * 1.3 + 900.0 + walked * 0.12) * 36.0)
  use_gradient(pen, horizon - 40.0, horizon, ["#33498a", "#233672"])
  pen.fill()
}

// A jagged height from 0 to 1.
fn peaks(x: F64) -> F64 {
  1.0
    - 0.55 * (x / 140.0).sin().abs()
    - 0.3 * (x / 61.0 + 1.0).sin().abs()
    - 0.15 * (x / 23.0).sin().abs()
}

fn ripple(x: F64) -> F64 { (x / 83.0).sin() * 0.65 + (x / 31.0 + 2.0).sin() * 0.35 }

// The top of the snow, which her shadow falls on.
pub fn draw_snowfield(pen: Pen, stage: Stage, walked: F64) {
  trace_band(pen, stage.left(), 20.0, x => horizon + 5.0 * ripple((x + walked * 0.3) * 0.5))
  use_gradient(pen, horizon, 0.0, ["#9fb7e8", "#d6e3fa", "#f3f8ff"])
  pen.fill()
  for drift in 0..14 {
    nearness = scatter(drift, 1)
    x = stage.drifted(scatter(drift, 2), walked * (0.35 + 0.6 * nearness))
    y = horizon + 14.0 + nearness * 54.0
    oval(pen, "rgb(120 150 215 / 0.16)", x, y, 22.0 + 34.0 * nearness, 1.5 + nearness)
  }
}

// The snow in cross section, with the tunnel running through it.
pub fn draw_tunnel(pen: Pen, stage: Stage, walked: F64) {
  trace_band(pen, stage.left(), depth, x => 4.0 * ripple(x + walked))
  use_gradient(pen, 0.0, 46.0, ["#c2d6f7", "#8fade3", "#6585c8"])
  pen.fill()
  trace_band(pen, stage.left(), depth, x => roof(x + walked))
  use_gradient(pen, 34.0, tunnel_floor, ["#15224f", "#22346e", "#2b3c74"])
  pen.fill()
  pen.save()
  pen.clip()
  glow(pen, "255 170 90", 0.3, 0.0, 170.0, 340.0)
  draw_icicles_and_grass(pen, stage, walked)
  pen.restore()
  trace_band(pen, stage.left(), depth + 1.0, x => tunnel_floor + 1.5 * ripple((x + walked) * 2.0))
  use_gradient(pen, tunnel_floor, depth, ["#4a5590", "#1a2350", "#0a1230"])
  pen.fill()
}

fn roof(x: F64) -> F64 { 38.0 + 5.0 * ripple(x * 1.4 + 50.0) }

// Icicles hang from the roof, and last summer's grass and berries grow from the floor.
fn draw_icicles_and_grass(pen: Pen, stage: Stage, walked: F64) {
  for icicle in 0..26 {
    x = stage.drifted(scatter(icicle, 3), walked)
    tip = 54.0 + 20.0 * scatter(icicle, 4)
    shape(pen, "#6585c8", "M{x - 6.0} 30 L{x} {tip} L{x + 6.0} 30Z")
  }

  for tuft in 0..16 {
    at(pen, stage.drifted(scatter(tuft, 5), walked), tunnel_floor + 2.0, () => {
      pen.scale(1, 0.7 + scatter(tuft, 6))
      line(pen, "#47708a", 2.0, "M0 0Q-2-14-11-21M0 0Q0-16 2-28M0 0Q4-11 12-16")
      if tuft % 3 == 0 { dot(pen, "#e0607a", 12.0, -16.0, 3.2) }
    })
  }
}

pub fn draw_snowfall(pen: Pen, stage: Stage, time: F64) {
  for flake in 0..46 {
    nearness = 0.4 + 0.6 * scatter(flake, 7)
    fallen = fraction(scatter(flake, 8) + time * nearness * 0.07)
    x = stage.drifted(scatter(flake, 9), time * 34.0 * nearness) + 9.0 * (time + F64(flake)).sin()
    dot(pen, "rgb(235 243 255 / 0.4)", x, stage.top() * (1.0 - fallen), 2.3 * nearness)
  }
}
