// There's one star in the sky for each word that the owl suspects.
import browser
import ../rules/word { Word }
import ./brush { Pen, glow, shape }
import ./motion { mix }
import ./stage { Stage, horizon, scatter }

// `across` and `down` are fractions of the sky, and `size` is from 0 to 1 too.
pub data Star { across: F64, down: F64, size: F64 }

// With no more stars than this, each is drawn as a sparkle.
const few = 60

// A word's star is always in the same place.
pub fn star_of(suspect: Word) -> Star {
  var number = 0
  for letter in suspect.letters { number = number * 26 + Int(letter - 'a') }
  Star { across: scatter(number, 1), down: scatter(number, 2), size: scatter(number, 3) }
}

fn Star.x(self, stage: Stage) -> F64 { stage.left() + 8.0 + @across * (stage.width - 16.0) }

// The title's shade would hide a star at the very top.
fn Star.y(self, stage: Stage) -> F64 { mix(stage.top() + 36.0, horizon - 82.0, @down) }

// The fewer stars there are, the larger each one is.
pub fn draw_stars(pen: Pen, stage: Stage, stars: [Star], time: F64) {
  if stars.size <= few {
    for star in stars { draw_sparkle(pen, stage, star, time) }
    return
  }

  largest = 9.0 / F64(stars.size).sqrt().sqrt()
  pen.fill_style = "#dfe9ff"
  for star in stars {
    twinkle = 0.85 + 0.15 * (time * 2.0 + star.size * 400.0).sin()

    // They thin out toward the mountains, so that the sky has no hard edge.
    size = largest * (0.35 + star.size * star.size) * twinkle * (1.1 - 0.6 * star.down)
    pen.fill_rect(star.x(stage), star.y(stage), size, size)
  }
}

fn draw_sparkle(pen: Pen, stage: Stage, star: Star, time: F64) {
  (x, y) = (star.x(stage), star.y(stage))
  reach = 5.0 + 3.0 * star.size + 1.2 * (time * 2.0 + star.size * 400.0).sin()
  glow(pen, "200 220 255", 0.3, x, y, reach * 1.8)
  center = "Q{x} {y}"
  shape(
    pen,
    "white",
    "M{x} {y - reach}{center} {x + reach} {y}{center} {x} {y + reach}{center} {x - reach} {y}{center} {x} {y - reach}",
  )
}

// The words that a dive has just ruled out fall from the sky.
pub fn draw_falling(pen: Pen, stage: Stage, stars: [Star], since: F64) {
  if since >= 1.2 { return }
  size = 7.0 / F64(stars.size + few).sqrt().sqrt()
  pen.fill_style = "rgb(255 214 130 / {1.0 - since / 1.2})"
  for star in stars {
    fallen = since * since * (30.0 + 90.0 * star.size)
    pen.fill_rect(star.x(stage), star.y(stage) + fallen, size, size + fallen * 0.15)
  }
}
