// Paints one frame of the game, from the back to the front.
import browser
import ../play
import ../rules/word { every_place }
import ./bird { Pose }
import ./brush { Pen }
import ./land
import ./lemmings
import ./motion
import ./stage { Stage }
import ./stars { draw_falling, draw_stars, star_of }
import ./strike
import ./tiles { tile_at }

pub const walking_speed = 30.0

// `time` is the seconds since the page opened, `walked` is how far the lemmings have come, and
// `since` is the seconds since the owl last struck the snow.
pub data Frame { stage: Stage, time: F64, walked: F64, since: F64 }

live carried_tiles = every_place.map(place => tile_at(play.game, play.spelling, place))
live shining = play.game.owl.suspects.map(star_of)
live fallen = if play.last_flight is some(flight) { flight.rules_out.map(star_of) } else { [] }

pub fn paint(pen: Pen, frame: Frame) {
  pose = motion.pose_at(frame.stage, frame.time, frame.since)
  paint_sky(pen, frame)
  land.draw_mountains(pen, frame.stage, frame.walked)
  land.draw_snowfield(pen, frame.stage, frame.walked)
  paint_owl(pen, pose, frame.since)
  land.draw_tunnel(pen, frame.stage, frame.walked)
  paint_strike(pen, frame.since)
  paint_lemmings(pen, frame, pose)
  land.draw_snowfall(pen, frame.stage, frame.time)
}

fn paint_sky(pen: Pen, frame: Frame) {
  land.draw_night(pen, frame.stage, frame.time)
  draw_stars(pen, frame.stage, @shining, frame.time)
  if frame.since >= 0.0 { draw_falling(pen, frame.stage, @fallen, frame.since) }
  if play.night.glimpsed is not none { land.draw_moon(pen, frame.stage) }
}

fn paint_owl(pen: Pen, pose: Pose, since: F64) {
  is_caught = play.game.is_caught()
  if since >= 0.0 {
    strike.draw_crater(pen, if is_caught { 0.0 } else { -since * walking_speed }, since)
  }

  if not is_caught {
    pen.global_alpha = motion.shadow_strength(since)
    bird.draw_shadow(pen, pose, play.game.owl.target)
    pen.global_alpha = 1
  }

  bird.draw_owl(pen, pose)
}

fn paint_strike(pen: Pen, since: F64) {
  if since < 0.0 { return }
  flight = play.last_flight else return
  strike.draw_spray(pen, since)
  if not play.game.is_caught() {
    strike.draw_beams(pen, flight.answer, since)
    strike.draw_outcome(pen, flight.answer, since)
  }
}

// She only wants the word. The lemmings are left startled, and unharmed.
fn paint_lemmings(pen: Pen, frame: Frame, owl: Pose) {
  alarm = if play.game.is_caught() { 1.0 } else { motion.alarm(frame.since) }
  for place in every_place {
    lemmings.draw_lemming(pen, place, frame.walked, alarm)
    if play.game.is_caught() {
      lemmings.draw_taken(pen, place, @carried_tiles[place], owl, motion.lift(frame.since))
    } else {
      lemmings.draw_load(pen, place, @carried_tiles[place], frame.walked, alarm)
    }
  }
}
