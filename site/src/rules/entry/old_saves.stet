// Before the logbook, a night's save had only its latest attempt and a bare best: a score with no
// game to show for it.
part of entry

// The latest attempt, as it would be stored. An old save doesn't say whether that was a replay, but
// it must have been if the best is longer.
pub fn Entry.latest_game(self) -> StoredGame {
  StoredGame { carried: @carried, is_replay: @is_replay or @carried.size < @bare_best }
}

// A bare best may be damaged, or from another list of words.
fn stands(bare_best: Int, earned: Int, night: Night) -> Bool {
  claim result == (bare_best > earned and can_last(night.opening, bare_best))

  earned < bare_best and bare_best <= longest_possible(night.opening)
}
