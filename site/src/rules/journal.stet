// What's kept between visits. A game is saved as the words that were carried and is restored by
// playing them again, so nothing that's saved can get around the rules.
import json { Json }
import ./game { Game }
import ./night { Night }
import ./word { Word }

// The latest try at one night. `sniffs` has the number of dives that had been made at each sniff,
// and `best` is the longest of all the finished tries.
pub data Entry { carried: List<Text> = [], sniffs: List<Int> = [], best: Int = 0 }
Entry is Json

// The nights are named by their codes.
pub data Journal { latest: Text = "", nights: Map<Text, Entry> = Map() }
pub Journal is Json

pub fn Journal.entry_for(self, night: Night) -> Entry { @nights.get(night.code()) else Entry {} }

pub fn Journal.record(edit self, night: Night, game: Game, sniffs: [Int]) {
  score = if game.is_caught() { game.dives.size } else { 0 }
  best = max(@entry_for(night).best, score)
  @latest = night.code()
  @nights[night.code()] = Entry { carried: game.dives.map(it => it.carried.text()), sniffs, best }
}

// This is none if any of the words would be refused.
pub fn Entry.replay(self, night: Night) -> Game? {
  var game = copy night.opening
  for spelling in @carried {
    game.dive(try Word.read(spelling)) catch _ { return none }
  }

  game
}
