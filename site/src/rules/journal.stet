// What's kept between visits. A game is saved as its words and sniffs, and is restored by playing
// them again, so no saved game can get around the rules.
import json { Json }
import ./attempt { Attempt }
import ./night { Night }
import ./word { Word }

// The latest try at one night. `sniffs` has the number of dives that had been made at each sniff,
// and `best` is the longest of all the finished tries.
pub data Entry { carried: List<Text> = [], sniffs: List<Int> = [], best: Int = 0 }
Entry is Json

// The nights are named by their codes.
pub data Journal { latest: Text = "", nights: Map<Text, Entry> = Map() }
pub Journal is Json

pub fn Journal.entry_for(self, night: Night) -> Entry { @nights.get(night.code()) else Entry {} }

// Whether this entry has all of the dives and sniffs that `earlier` has, and perhaps some more.
spec fn Entry.continues(self, earlier: Entry) -> Bool {
  earlier.carried.size <= @carried.size
    and (every number, spelling in earlier.carried {
      Word.read(@carried[number]) == Word.read(spelling)
    })
    and earlier.sniffs.size <= @sniffs.size
    and @sniffs[..earlier.sniffs.size] == earlier.sniffs
}

pub fn Journal.record(edit self, attempt: Attempt) {
  spec before = (old self).entry_for(attempt.night)

  // Whichever attempt is saved, no dive or sniff is lost from a game that could be restored.
  claim before.replay(attempt.night) is none or @entry_for(attempt.night).continues(before)

  // No other night is touched, and a best score is only ever replaced by a longer finished game.
  claim every code, entry in old @nights {
    code == attempt.night.code() or @nights.get(code) == entry
  }

  claim @entry_for(attempt.night).best == max(
    (old self).entry_for(attempt.night).best,
    if attempt.game.is_caught() { attempt.game.dives.size } else { 0 },
  )

  (night, game) = (attempt.night, attempt.game)
  score = if game.is_caught() { game.dives.size } else { 0 }
  best = max(@entry_for(night).best, score)
  @latest = night.code()
  @nights[night.code()] = Entry {
    carried: game.dives.map(it => it.carried.text()),
    sniffs: attempt.sniffs,
    best,
  }
}

// This is none if any of the words or sniffs would be refused.
pub fn Entry.replay(self, night: Night) -> Attempt? {
  claim if result is some(attempt) {
    identical(attempt.night, night)
      and attempt.sniffs == @sniffs
      and attempt.game.dives.size == @carried.size
  }

  claim if result is some(attempt) {
    every number, dive in attempt.game.dives { Word.read(@carried[number]) == dive.carried }
  }

  var attempt = Attempt(night)
  for made in 0..=@carried.size {
    if @sniffs.has(made) and not attempt.sniff() { return none }
    spelling = @carried.get(made) else break
    attempt.dive(try Word.read(spelling)) catch _ { return none }
  }

  // A sniff that was repeated, out of order or for a dive still to come hasn't been made.
  if attempt.sniffs == @sniffs { attempt } else { none }
}
