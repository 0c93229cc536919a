// What a dive leaves behind. `since` is the seconds since she struck the snow.
import browser
import ../rules/clue { Clue }
import ../rules/word { capital, every_place }
import ./brush { Pen, at, dot, gold, label, oval, shape, zenith }
import ./motion { progress }
import ./stage { place_x, scatter, tile_y }

// The hole that she made, which is left behind as the lemmings walk on.
pub fn draw_crater(pen: Pen, x: F64, since: F64) {
  at(pen, x, -16.0, () => {
    pen.global_alpha = 1.0 - progress(since, 2.0, 6.0)
    oval(pen, "white", 0.0, 1.0, 58.0, 13.0)
    oval(pen, "#9db5e6", 0.0, 0.0, 46.0, 9.0)
    oval(pen, "#6f8bcb", 0.0, 2.0, 36.0, 6.0)
  })
}

pub fn draw_spray(pen: Pen, since: F64) {
  pen.global_alpha = 1.0 - progress(since, 0.4, 0.9)
  for clump in 0..70 {
    x = (scatter(clump, 10) - 0.5) * (90.0 + 520.0 * since)
    y = -14.0 - (120.0 + 330.0 * scatter(clump, 11)) * since + 430.0 * since * since
    if y < -6.0 { dot(pen, "white", x, y, 2.0 + 6.0 * scatter(clump, 12)) }
  }

  pen.global_alpha = 1
}

// Moonlight falls through the hole onto each letter that she found.
pub fn draw_beams(pen: Pen, answer: Clue, since: F64) {
  color = "rgb(255 214 100 / {0.55 * (1.0 - progress(since, 0.6, 1.6))})"
  for place in every_place {
    if not answer.is_at(place) { continue }
    x = place_x(place)
    shape(pen, color, "M-14 2L14 2L{x + 34.0} {tile_y - 28.0}L{x - 34.0} {tile_y - 28.0}Z")
  }
}

// Says how the dive went, beside her.
pub fn draw_outcome(pen: Pen, answer: Clue, since: F64) {
  letter = capital(answer.letter)
  at(pen, 186.0, -92.0 - 14.0 * progress(since, 0.0, 2.0), () => {
    pen.global_alpha = progress(since, 0.0, 0.15) - progress(since, 1.5, 2.0)
    pen.shadow_color = zenith
    pen.shadow_blur = 12
    if answer.is_hit() {
      label(pen, gold, "Found {letter}!", 0.0, 0.0, 32.0)
    } else {
      label(pen, "#7cf0c8", "No {letter}!", 0.0, 0.0, 32.0)
    }
  })
}
