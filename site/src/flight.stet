// The timing of a dive, which the game and the picture both follow.
import ./rules/clue { Clue }

pub const fall_time = 700ms
pub const rise_time = 900ms

// She strikes the snow at `strikes_at`, and that's when `answer` becomes known.
pub data Flight { answer: Clue, strikes_at: MonotonicTime }
