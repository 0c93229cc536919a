// The owl, seen from the front, and her shadow.
import browser
import ../rules/word { Letter, capital }
import ./brush { Pen, at, dot, gold, ink, label, line, oval, shape }

// `wings` is how far they're raised, in radians. `talons` runs from 0, tucked in, to 1, reaching.
// `gaze` runs from -1 for looking left to 1 for looking right.
pub data Pose { x: F64, y: F64, wings: F64, talons: F64 = 0.0, gaze: F64 = 0.0, lean: F64 = 0.0 }

const white = "#f8fbff"
const shaded = "#c9d7f2"
const speckle = "#5d6a94"

const wing = """
  M0-14C30-44 86-50 146-36C146-27 137-22 126-21C134-13 125-4 111-5C116 4 104 11 91 8
  C94 17 81 23 69 19C69 29 55 33 45 27C41 37 27 39 18 33C10 38 0 35-5 30Z
  """
const wing_top = "M0-14C30-44 86-50 146-36C112-28 100-20 84-14C60 0 30 14-5 18Z"
const wing_marks = """
  M34-17q4 4 8-1M56-25q4 4 8-1M80-30q4 4 8-1M24 0q4 4 8-1M48-6q4 4 8-1M71-14q4 4 8-1M104-33l9-1
  """
const quills = "M126-21l-22-1M111-5l-20-8M91 8l-15-13M69 19l-10-16M45 27l-6-16"
const tail = "M-18 34L-27 66Q-18 74-10 69Q0 77 10 69Q18 74 27 66L18 34Z"
const breast_marks = """
  M-18 12q4 4 8 0M-4 15q4 4 8 0M10 12q4 4 8 0M-12 26q4 4 8 0M4 26q4 4 8 0M-4 37q4 4 8 0
  """

pub fn draw_owl(pen: Pen, pose: Pose) {
  at(pen, pose.x, pose.y, () => {
    pen.rotate(pose.lean)
    shape(pen, shaded, tail)
    on_both_sides(pen, () => draw_wing(pen, pose.wings))
    on_both_sides(pen, () => draw_leg(pen, pose.talons))
    oval(pen, shaded, 0.0, 11.0, 35.0, 43.0)
    oval(pen, white, 0.0, 8.0, 32.0, 42.0)
    line(pen, speckle, 1.8, breast_marks)
    at(pen, pose.gaze * 4.0, -24.0, () => draw_head(pen, pose.gaze))
  })
}

fn on_both_sides(pen: Pen, paint: fn()) {
  for side in [1.0, -1.0] {
    at(pen, 0.0, 0.0, () => {
      pen.scale(side, 1)
      paint()
    })
  }
}

fn draw_wing(pen: Pen, raised: F64) {
  pen.translate(22, -2)
  pen.rotate(-raised)
  shape(pen, shaded, wing)
  line(pen, "#9fb2dc", 1.3, quills)
  shape(pen, white, wing_top)
  line(pen, speckle, 1.8, wing_marks)
}

fn draw_leg(pen: Pen, reach: F64) {
  pen.translate(14, 44.0 + 24.0 * reach)
  line(pen, ink, 2.6, "M-5 6q-4 5-1 10M0 7v11M5 6q4 5 1 10")
  oval(pen, white, 0.0, -10.0, 9.0, 21.0)
}

fn draw_head(pen: Pen, gaze: F64) {
  oval(pen, shaded, 0.0, 3.0, 33.0, 27.0)
  oval(pen, white, 0.0, 0.0, 33.0, 27.0)
  line(pen, speckle, 1.6, "M-10-20l1 2M0-22v2M10-20l-1 2")
  for side in [-1.0, 1.0] {
    dot(pen, ink, side * 13.5, 0.0, 9.6)
    dot(pen, gold, side * 13.5, 0.0, 8.0)
    dot(pen, ink, side * 13.5 + gaze * 2.6, 2.0, 4.6)
    dot(pen, "white", side * 13.5 + gaze * 2.6 - 1.6, 0.4, 1.3)
  }

  on_both_sides(pen, () => {
    shape(pen, white, "M1-2L25-8L24-14L1-13Z")
    line(pen, ink, 1.8, "M4.5-2.8L23-7.4")
  })

  shape(pen, ink, "M-3.6 7Q0 4 3.6 7Q3 14 0 18Q-3 14-3.6 7Z")
}

// Her shadow on the snow, with the letter that she's about to test in it.
pub fn draw_shadow(pen: Pen, pose: Pose, target: Letter) {
  color = "#3d5196"
  at(pen, pose.x, -38.0, () => {
    on_both_sides(pen, () => {
      pen.scale(1.0, 0.5)
      pen.translate(22, 6)
      pen.rotate(-pose.wings * 0.6)
      shape(pen, color, wing)
    })

    oval(pen, color, 0.0, 0.0, 40.0, 30.0)
    label(pen, "white", capital(target), 0.0, 0.0, 46.0)
  })
}
