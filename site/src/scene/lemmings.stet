// The line of lemmings, and the letters that they carry.
import browser
import ../rules/word { Place, capital }
import ./bird { Pose }
import ./brush { Pen, at, dot, glow, ink, label, line, oval, shape }
import ./land { tunnel_floor }
import ./motion { mix }
import ./stage { place_x, tile_y }
import ./tiles { Tile }

const scarves = ["#e8566d", "#4fc3e8", "#b388ff", "#7fd66b", "#ff9a4d"]

fn stride(place: Place, walked: F64) -> F64 { walked * 0.27 + F64(place) * 1.9 }

fn bob(place: Place, walked: F64) -> F64 { -2.4 * stride(place, walked).sin().abs() }

// `alarm` runs from 0 for a calm lemming to 1 for one that's ducking.
pub fn draw_lemming(pen: Pen, place: Place, walked: F64, alarm: F64) {
  // It walks a little ahead of its tile, so that its face shows.
  at(pen, place_x(place) + 6.0, tunnel_floor, () => {
    oval(pen, "rgb(8 12 36 / 0.4)", 0.0, 1.0, 32.0, 4.0)
    step = 7.0 * stride(place, walked).sin()
    oval(pen, "#d99a8c", -13.0 + step, -2.0, 7.0, 3.4)
    oval(pen, "#f0b5a5", 12.0 - step, -2.0, 7.0, 3.4)
    pen.translate(0, bob(place, walked))
    pen.scale(1.0 + 0.06 * alarm, 1.0 - 0.14 * alarm)
    draw_body(pen, scarves[place], step)
    draw_face(pen, alarm)
  })
}

fn draw_body(pen: Pen, scarf: Str, step: F64) {
  oval(pen, "#c9853f", -33.0, -19.0, 7.0, 4.5, tilt: 0.5)
  shape(
    pen,
    "#dd9c4c",
    "M-32-20C-32-44-12-51 4-49C22-48 32-38 39-26C37-12 22-3 0-3C-20-3-32-8-32-20Z",
  )
  shape(pen, "#4a3230", "M-29-31C-23-46-9-51 4-49C14-48 21-45 27-40C12-41-6-30-29-31Z")
  shape(pen, "#f8e2b6", "M-22-7C-8-17 16-14 37-23C33-10 20-3 0-3C-9-3-16-4-22-7Z")
  line(pen, scarf, 6.5, "M5-47Q0-25 14-7")
  line(pen, scarf, 5.0, "M4-30Q-6-27-15 {-22.0 + step * 0.4}")
}

fn draw_face(pen: Pen, alarm: F64) {
  dot(pen, "#4a3230", 14.0, -45.0, 6.0)
  dot(pen, "#f0b5a5", 14.5, -44.5, 3.2)
  dot(pen, "white", 25.0, -32.0, 6.0 * alarm)
  dot(pen, ink, 25.0, -32.0 - 1.5 * alarm, 3.3)
  dot(pen, "white", 26.0, -33.2 - 1.5 * alarm, 1.1)
  dot(pen, "#e8798a", 39.0, -26.0, 2.8)
  line(pen, "rgb(255 244 220 / 0.7)", 0.8, "M34-23l11 3M33-22l8 7")
}

// Paints a tile on its lemming's back.
pub fn draw_load(pen: Pen, place: Place, tile: Tile, walked: F64, alarm: F64) {
  at(pen, place_x(place), tile_y + bob(place, walked) + 7.0 * alarm, () => {
    pen.rotate(0.025 * stride(place, walked).cos())
    draw_tile(pen, tile)
  })
}

// Paints a tile on its way from its lemming to the owl. `lift` is 1 once it hangs below her.
pub fn draw_taken(pen: Pen, place: Place, tile: Tile, owl: Pose, lift: F64) {
  x = mix(place_x(place), owl.x + place_x(place) * 0.68, lift)
  y = mix(tile_y, owl.y + 104.0 + place_x(place).abs() * 0.06 - owl.lean * place_x(place), lift)
  line(pen, "rgb(20 28 60 / {lift})", 1.5, "M{owl.x} {owl.y + 60.0}L{x} {y - 26.0}")
  at(pen, x, y, () => {
    pen.scale(mix(1.0, 0.88, lift), mix(1.0, 0.88, lift))
    pen.rotate(place_x(place) * 0.0007 * lift)
    draw_tile(pen, tile)
  })
}

fn draw_tile(pen: Pen, tile: Tile) {
  if tile.coloring == :found { glow(pen, "255 200 61", 0.45, 0.0, 0.0, 66.0) }
  if tile.has_cursor {
    trace_square(pen, 39.0, 0.0)
    pen.stroke_style = "white"
    pen.line_width = 2.5
    pen.stroke()
  }

  trace_square(pen, 33.0, 1.0)
  pen.fill_style = tile.coloring.edge
  pen.fill()
  trace_square(pen, 31.0, -2.0)
  pen.fill_style = tile.coloring.face
  pen.fill()
  label(pen, ink, capital(tile.letter), 0.0, -2.0, 46.0)
  if tile.was is some(replaced) {
    dot(pen, ink, -29.0, -31.0, 12.0)
    label(pen, "white", capital(replaced), -29.0, -31.0, 15.0)
  }
}

fn trace_square(pen: Pen, half: F64, y: F64) {
  pen.begin_path()
  pen.round_rect(-half, y - half, half * 2.0, half * 2.0, half - 23.0)
}
