// An attempt is saved as its words and sniffs, and is restored by playing them again, so no save
// can get around the rules.
part of entry

// This is none if any of the words or sniffs would be refused.
pub fn Entry.restore(self, night: Night) -> Attempt? {
  claim if result is some(attempt) { identical(attempt.night, night) and @holds(attempt) }

  var attempt = Attempt(night, @attempt_number)
  for made in 0..=@carried.size {
    if @sniffs.has(made) and not attempt.sniff() { return none }
    spelling = @carried.get(made) else break
    attempt.dive(try Word.read(spelling)) catch _ { return none }
  }

  // A sniff that was repeated, out of order or for a dive still to come hasn't been made.
  if attempt.sniffs == @sniffs { attempt } else { none }
}

// An attempt that can't be restored begins again.
pub fn Entry.latest_attempt(self, night: Night) -> Attempt {
  @restore(night) else Attempt(night, @attempt_number)
}
