// The canvas, which is painted afresh for each frame.
import browser
import ../play
import ../rules/word { capital, every_place }
import ./bird
import ./brush { Pen }
import ./land
import ./lemmings
import ./motion
import ./stage { Stage }
import ./stars { draw_falling, draw_stars, star_of }
import ./strike
import ./tiles { tile_at }

const walking_speed = 30.0

// By this many seconds after a dive, nothing of it is left in the picture.
const long_after = 60.0

live carried_tiles = every_place.map(place => tile_at(play.game, play.spelling, place))
live shining = play.game.owl.suspects.map(star_of)
live fallen = if play.last_flight is some(flight) { flight.rules_out.map(star_of) } else { [] }

live description = "Five lemmings carry {play.spelling.word.text()} under the snow. "
  + "The owl's shadow is over {capital(play.game.owl.target)}."

pub view Picture() {
  <canvas
    role="img"
    aria-label={@description}
    on.pointerdown={pick_lemming(event)}
    on.mount={await animate(element)}
  ></canvas>
}

fn pick_lemming(event: PointerEvent) {
  place = Stage.fitting(event.width, event.height).place_at(event.x, event.y) else return
  play.point_at(place)
}

fn animate(canvas: HTMLCanvasElement) {
  pen = canvas.get_context("2d") else return
  loop {
    now = await Window.next_frame()
    stage = prepare(canvas, pen) else continue
    if Window.matches_media("(prefers-reduced-motion: reduce)") {
      paint(pen, stage, 0.0, long_after)
    } else {
      paint(pen, stage, now / 1000.0, seconds_since_strike())
    }
  }
}

fn seconds_since_strike() -> F64 {
  flight = play.last_flight else return long_after
  min(motion.seconds(Clock.monotonic() - flight.strikes_at), long_after)
}

// Gives the canvas one pixel for each of the screen's, and sets the pen to the picture's units.
fn prepare(canvas: HTMLCanvasElement, pen: Pen) -> Stage? {
  sharpness = min(window.device_pixel_ratio, 2.0)
  width = (F64(canvas.client_width) * sharpness).to_int_clamped(0, 8192)
  height = (F64(canvas.client_height) * sharpness).to_int_clamped(0, 8192)
  if width == 0 or height == 0 { return none }
  if canvas.width != width { canvas.width = width }
  if canvas.height != height { canvas.height = height }

  fitted = Stage.fitting(F64(width), F64(height))
  pen.set_transform(
    fitted.scale,
    0,
    0,
    fitted.scale,
    F64(width) / 2.0,
    -fitted.top() * fitted.scale,
  )
  fitted
}

fn paint(pen: Pen, stage: Stage, time: F64, since: F64) {
  walked = time * walking_speed
  land.draw_night(pen, stage, time)
  draw_stars(pen, stage, @shining, time)
  if since >= 0.0 { draw_falling(pen, stage, @fallen, since) }
  land.draw_mountains(pen, stage, walked)
  land.draw_snowfield(pen, stage, walked)
  if since >= 0.0 { strike.draw_crater(pen, -since * walking_speed, since) }
  paint_owl(pen, stage, time, since)
  land.draw_tunnel(pen, stage, walked)
  if since >= 0.0 and play.last_flight is some(flight) {
    strike.draw_beams(pen, flight.answer, since)
    strike.draw_spray(pen, since)
    strike.draw_outcome(pen, flight.answer, since)
  }

  for place in every_place {
    lemmings.draw_lemming(pen, place, walked, motion.alarm(since))
    lemmings.draw_load(pen, place, @carried_tiles[place], walked, motion.alarm(since))
  }

  land.draw_snowfall(pen, stage, time)
}

fn paint_owl(pen: Pen, stage: Stage, time: F64, since: F64) {
  pose = motion.pose_at(stage, time, since)
  pen.global_alpha = if since < 0.0 {
    1.0
  } else {
    motion.progress(since, 0.4, motion.rise_seconds)
  }

  bird.draw_shadow(pen, pose, if play.game.is_caught() { none } else { play.game.owl.target })
  pen.global_alpha = 1
  bird.draw_owl(pen, pose)
}
