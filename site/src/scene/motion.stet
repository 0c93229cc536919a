// How the owl moves. `since` is always the seconds since she struck the snow, so it's negative
// while she's on her way down.
import ../flight { fall_time, rise_time }
import ./bird { Pose }
import ./stage { Stage }

pub const fall_seconds = seconds(fall_time)
pub const rise_seconds = seconds(rise_time)

const buried_y = 6.0

pub fn seconds(time: Duration) -> F64 { F64(time.ms()) / 1000.0 }

// How far `x` has come from `from` toward `to`, from 0 to 1.
pub fn progress(x: F64, from: F64, to: F64) -> F64 { ((x - from) / (to - from)).clamp(0.0, 1.0) }

pub fn mix(from: F64, to: F64, amount: F64) -> F64 { from + (to - from) * amount }

fn eased(amount: F64) -> F64 { amount * amount * (3.0 - 2.0 * amount) }

pub fn pose_at(stage: Stage, time: F64, since: F64) -> Pose {
  hover = hovering(stage, time)
  if since < 0.0 { falling(hover, since) } else { rising(hover, since) }
}

fn hovering(stage: Stage, time: F64) -> Pose {
  beat = time * 3.4
  Pose {
    x: 26.0 * (time * 0.6).sin(),
    y: mix(-205.0, stage.top() / 2.0, 0.3) + 6.0 * beat.sin(),
    wings: 0.08 + 0.26 * (beat - 0.5).sin(),
    gaze: (time * 0.9).sin(),
    lean: 0.05 * (time * 0.6).cos(),
  }
}

// She lifts a little as she folds her wings, and then drops faster and faster.
fn falling(hover: Pose, since: F64) -> Pose {
  folded = eased(progress(since, -fall_seconds, -fall_seconds * 0.4))
  dropped = progress(since, -fall_seconds * 0.55, 0.0)
  Pose {
    x: mix(hover.x, 0.0, folded),
    y: mix(hover.y - 24.0 * folded, buried_y, dropped * dropped),
    wings: mix(hover.wings, 1.05, folded),
    talons: folded,
  }
}

fn rising(hover: Pose, since: F64) -> Pose {
  risen = eased(progress(since, rise_seconds * 0.2, rise_seconds))
  Pose {
    x: hover.x * risen,
    y: mix(buried_y, hover.y, risen),
    wings: mix(0.45 + 0.6 * (since * 17.0).cos(), hover.wings, risen),
    talons: 1.0 - risen,
    gaze: hover.gaze * risen,
    lean: hover.lean * risen,
  }
}

// How hard the lemmings are ducking, from 0 to 1.
pub fn alarm(since: F64) -> F64 {
  progress(since, -0.35, -0.1) - progress(since, rise_seconds * 0.5, rise_seconds)
}

// How far she has lifted the word that she has caught, from 0 to 1.
pub fn lift(since: F64) -> F64 {
  eased(progress(since, rise_seconds * 0.25, rise_seconds * 1.2))
}

// Her shadow goes as she strikes, and comes back over the next letter as she climbs.
pub fn shadow_strength(since: F64) -> F64 {
  if since < 0.0 { 1.0 } else { progress(since, rise_seconds * 0.5, rise_seconds) }
}
