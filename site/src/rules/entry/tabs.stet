// Which attempt wins, when a tab's isn't the one that's saved. Another tab may have given it up, or
// made a move in it.
part of entry

// Whether a later attempt has taken the place of `attempt`, as it has if that was given up. Their
// words can't tell, since a new attempt may look just like the beginning of an old one.
pub fn Entry.has_replaced(self, attempt: Attempt) -> Bool {
  // The saved attempt itself always counts, however far it has come.
  claim if attempt.number == @attempt_number { not result }

  @attempt_number > attempt.number
}

// The saved attempt, if it can be restored and has a dive or a sniff that `attempt` lacks.
internal fn Entry.overtaking(self, attempt: Attempt) -> Attempt? {
  if @leads_to(attempt) { none } else { @restore(attempt.night) }
}

fn Entry.leads_to(self, attempt: Attempt) -> Bool {
  claim result == @is_continued_by(attempt)

  words = attempt.game.carried_words().map(it => Word.read(it))
  words.starts_with(@carried.map(it => Word.read(it))) and attempt.sniffs.starts_with(@sniffs)
}

internal spec fn Entry.is_continued_by(self, attempt: Attempt) -> Bool {
  has_moves_of(attempt.game.carried_words(), attempt.sniffs, self)
}

internal spec fn Entry.continues(self, earlier: Entry) -> Bool {
  has_moves_of(@carried, @sniffs, earlier)
}

// Whether `carried` and `sniffs` have all of the dives and sniffs that `earlier` has, and perhaps
// some more.
spec fn has_moves_of(carried: [Text], sniffs: [Int], earlier: Entry) -> Bool {
  earlier.carried.size <= carried.size
    and (every number, spelling in earlier.carried {
      Word.read(carried[number]) == Word.read(spelling)
    })
    and earlier.sniffs.size <= sniffs.size
    and sniffs[..earlier.sniffs.size] == earlier.sniffs
}

// No dive or sniff is lost from an attempt that could be restored. Unless one would be, or
// `attempt` has been replaced, that's what is saved.
internal spec fn Entry.has_taken(self, attempt: Attempt, before: Entry) -> Bool {
  loses_nothing = before.restore(attempt.night) is none or before.is_continued_by(attempt)
  (before.restore(attempt.night) is none or @continues(before))
    and if loses_nothing and not before.has_replaced(attempt) { @holds(attempt) }
}
