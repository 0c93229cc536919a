// The canvas, which is painted afresh for each frame.
import browser
import ../play
import ../rules/word { capital }
import ./brush { Pen }
import ./motion
import ./painting { Frame, paint, walking_speed }
import ./stage { Stage }

// By this many seconds after a dive, nothing of it is left in the picture.
const long_after = 60.0

live description = if play.game.is_caught() {
  "The owl has carried off {play.game.hidden.text()}, and the lemmings are safe."
} else {
  "Five lemmings carry {play.spelling.word.text()} under the snow. "
    + "The owl's shadow is over {capital(play.game.owl.target)}."
}

pub view Picture() {
  <canvas
    role="img"
    aria-label={@description}
    on.pointerdown={pick_lemming(event)}
    on.mount={await animate(element)}
  ></canvas>
}

fn pick_lemming(event: PointerEvent) {
  place = Stage.fitting(event.width, event.height).place_at(event.x, event.y) else return
  play.point_at(place)
}

fn animate(canvas: HTMLCanvasElement) {
  pen = canvas.get_context("2d") else return
  var last_frame = await Window.next_frame(), time = 0.0, walked = 0.0
  loop {
    now = await Window.next_frame()
    is_still = Window.matches_media("(prefers-reduced-motion: reduce)")

    // A hidden tab gets no frames, so the gap has a limit.
    passed = if is_still { 0.0 } else { min(now - last_frame, 100.0) / 1000.0 }
    last_frame = now
    time += passed
    if not play.game.is_caught() { walked += passed * walking_speed }

    stage = prepare(canvas, pen) else continue
    since = if is_still { long_after } else { seconds_since_strike() }
    paint(pen, Frame { stage, time, walked, since })
  }
}

fn seconds_since_strike() -> F64 {
  flight = play.last_flight else return long_after
  min(motion.seconds(Clock.monotonic() - flight.strikes_at), long_after)
}

// Gives the canvas one pixel for each of the screen's, and sets the pen to the picture's units.
fn prepare(canvas: HTMLCanvasElement, pen: Pen) -> Stage? {
  sharpness = min(window.device_pixel_ratio, 2.0)
  width = (F64(canvas.client_width) * sharpness).to_int_clamped(0, 8192)
  height = (F64(canvas.client_height) * sharpness).to_int_clamped(0, 8192)
  if width == 0 or height == 0 { return none }
  if canvas.width != width { canvas.width = width }
  if canvas.height != height { canvas.height = height }

  fitted = Stage.fitting(F64(width), F64(height))
  pen.set_transform(
    fitted.scale,
    0,
    0,
    fitted.scale,
    F64(width) / 2.0,
    -fitted.top() * fitted.scale,
  )
  fitted
}
