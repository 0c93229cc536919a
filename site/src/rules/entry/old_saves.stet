// Before the logbook, a night's save had only its latest attempt and a bare best: a score with no
// game to show for it.
part of entry

// The latest attempt, as it would be stored. An old save doesn't say whether that was a replay, but
// it must have been if the best is longer.
pub fn Entry.latest_game(self) -> StoredGame {
  StoredGame { carried: @carried, is_replay: @is_replay or @carried.size < @bare_best }
}

// An impossible bare best has been damaged, or comes from another list of words.
pub type BareVerdict = matched | stands | impossible

// Finding the longest possible game takes a search, so `longest` is only called if it's needed.
pub fn judge_bare_best(bare_best: Int, earned: Int, longest: pure fn() -> Int) -> BareVerdict {
  claim (result == :matched) == (bare_best <= earned)
  claim (result == :stands) == (earned < bare_best <= longest())

  if bare_best <= earned { return :matched }
  if bare_best <= longest() { :stands } else { :impossible }
}
