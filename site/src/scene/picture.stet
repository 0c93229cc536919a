// The canvas, which is painted afresh for each frame.
import browser
import ../play
import ../rules/word { Place }
import ./brush { Pen }
import ./land
import ./lemmings
import ./stage { Stage }
import ./tiles { tile_at }

const walking_speed = 30.0
const places: [Place; 5] = [0, 1, 2, 3, 4]

live carried_tiles = places.map(place => tile_at(play.game, play.spelling, place))

pub view Picture() {
  <canvas
    role="img"
    aria-label="Five lemmings carry {play.spelling.word.text()} under the snow."
    on.pointerdown={pick_lemming(event)}
    on.mount={await animate(element)}
  ></canvas>
}

fn pick_lemming(event: PointerEvent) {
  place = Stage.fitting(event.width, event.height).place_at(event.x, event.y) else return
  play.point_at(place)
}

fn animate(canvas: HTMLCanvasElement) {
  pen = canvas.get_context("2d") else return
  var last_frame = await Window.next_frame(), time = 0.0
  loop {
    now = await Window.next_frame()

    // A hidden tab gets no frames, so the gap has a limit.
    if not Window.matches_media("(prefers-reduced-motion: reduce)") {
      time += min(now - last_frame, 50.0) / 1000.0
    }

    last_frame = now
    if prepare(canvas, pen) is some(fitted) { paint(pen, fitted, time) }
  }
}

// Gives the canvas one pixel for each of the screen's, and sets the pen to the picture's units.
fn prepare(canvas: HTMLCanvasElement, pen: Pen) -> Stage? {
  sharpness = min(window.device_pixel_ratio, 2.0)
  width = (F64(canvas.client_width) * sharpness).to_int_clamped(0, 8192)
  height = (F64(canvas.client_height) * sharpness).to_int_clamped(0, 8192)
  if width == 0 or height == 0 { return none }
  if canvas.width != width { canvas.width = width }
  if canvas.height != height { canvas.height = height }

  fitted = Stage.fitting(F64(width), F64(height))
  pen.set_transform(
    fitted.scale,
    0,
    0,
    fitted.scale,
    F64(width) / 2.0,
    -fitted.top() * fitted.scale,
  )
  fitted
}

fn paint(pen: Pen, stage: Stage, time: F64) {
  walked = time * walking_speed
  land.draw_night(pen, stage, time)
  land.draw_mountains(pen, stage, walked)
  land.draw_snowfield(pen, stage, walked)
  land.draw_tunnel(pen, stage, walked)
  for place in places {
    lemmings.draw_lemming(pen, place, walked, 0.0)
    lemmings.draw_load(pen, place, @carried_tiles[place], walked, 0.0)
  }

  land.draw_snowfall(pen, stage, time)
}
