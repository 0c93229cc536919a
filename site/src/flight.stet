// The timing of a dive, which the game and the picture both follow.
import ./rules/clue { Clue }
import ./rules/word { Word }

pub const fall_time = 700ms
pub const rise_time = 900ms

// She strikes the snow at `strikes_at`, and that's when `answer` becomes known and she drops the
// suspects in `rules_out`.
pub data Flight { answer: Clue, rules_out: List<Word>, strikes_at: MonotonicTime }
