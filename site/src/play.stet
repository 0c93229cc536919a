// The game in progress, and what the player can do to it.
import storage
import ./flight { Flight, fall_time, rise_time }
import ./rules/clue { Clue }
import ./rules/game { Game }
import ./rules/journal { Journal }
import ./rules/night { Night }
import ./rules/scent { sniffs_a_night }
import ./rules/spelling { Spelling }
import ./rules/word { Letter, Place, Word }
import ./sound

live journal = storage.slot("journal", Journal {})

pub var night = Night.read("snowy") else panic("it's a built-in word")
pub var game = @night.opening
pub var spelling = Spelling { word: @game.hidden }
pub var last_flight: Flight? = none

// The word is fixed from when she starts to fall until she strikes.
pub var is_falling = false

// For each sniff so far, the number of dives that had been made by then.
var sniffs: List<Int> = []

pub live refusal = @game.refusal(@spelling.word)

// What the owl would be told, if the word being spelled went into this dive.
pub live forecast: Clue? = if @refusal is none {
  Clue(@spelling.word, @game.owl.target)
} else {
  none
}

pub live can_spell = not @game.is_caught() and not @is_falling
pub live can_dive = @refusal is none and not let_her_dive.running

pub live sniffs_left = sniffs_a_night - @sniffs.size
pub live has_sniffed = @sniffs.has(@game.dives.size)
pub live can_sniff = @can_spell and @sniffs_left > 0 and not @has_sniffed and @game.ways_out() > 0

pub live best_score = @journal.value.entry_for(@night).best

// The review waits until she has flown up with the word.
pub live is_over = @game.is_caught() and not let_her_dive.running

pub fn write(letter: Letter) {
  if @can_spell { @spelling.write(letter) }
}

pub fn spell(whole: Word) {
  if @can_spell { @spelling = Spelling { word: whole } }
}

pub fn erase() {
  if @can_spell { @spelling.erase(@game.hidden) }
}

pub fn move_cursor(by_places: Int) { @spelling.move_cursor(by_places) }

pub fn point_at(place: Place) { @spelling.cursor = place }

pub fn put_back() {
  if not @is_falling { @spelling = Spelling { word: @game.hidden } }
}

pub fn sniff() {
  if not @can_sniff { return }
  @sniffs.push(@game.dives.size)
  save()
}

pub action let_her_dive() {
  skip if running

  answer = copy (@forecast else return)
  rules_out = @game.owl.suspects.filter(it => not answer.fits(it))
  @last_flight = Flight { answer, rules_out, strikes_at: Clock.monotonic() + fall_time }
  @is_falling = true
  sound.fall()
  await sleep(fall_time)

  @is_falling = false
  @game.dive(@spelling.word) catch _ { panic("the word was allowed when she began to fall") }
  put_back()
  save()
  sound.strike(answer, @game.is_caught())
  await sleep(rise_time)
}

pub fn begin(chosen: Night) { switch_to(chosen, chosen.opening, []) }

// Picks a night up where it was left, or begins it.
pub fn resume(chosen: Night) {
  entry = @journal.value.entry_for(chosen)
  match entry.replay(chosen) {
    some(restored) => switch_to(chosen, restored, entry.sniffs)
    none => begin(chosen)
  }
}

pub fn resume_latest() {
  if Night.read(@journal.value.latest) is some(latest) { resume(latest) }
}

fn switch_to(take chosen: Night, take progress: Game, take sniffed: List<Int>) {
  let_her_dive.stop()
  (@night, @game, @sniffs) = (chosen, progress, sniffed)
  (@is_falling, @last_flight) = (false, none)
  put_back()
  save()
}

fn save() {
  (played, progress, sniffed) = (@night, @game, @sniffs)
  @journal.change(it => it.record(played, progress, sniffed))
}
