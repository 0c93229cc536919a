// The game in progress, and what the player can do to it.
import storage
import ./flight { Flight, fall_time, rise_time }
import ./rules/attempt { Attempt }
import ./rules/clue { Clue }
import ./rules/journal { Journal }
import ./rules/night { Night }
import ./rules/spelling { Spelling }
import ./rules/word { Letter, Place, Word }
import ./sound

live journal = storage.slot("journal", Journal {})

var attempt = Attempt(Night.read("snowy") else panic("it's a built-in word"))
pub live night = @attempt.night
pub live game = @attempt.game
pub var spelling = Spelling { word: @game.hidden }
pub var last_flight: Flight? = none

// The word is fixed from when she starts to fall until she strikes.
pub var is_falling = false

pub live refusal = @game.refusal(@spelling.word)

// What the owl would be told, if the word being spelled went into this dive.
pub live forecast: Clue? = if @refusal is none {
  Clue(@spelling.word, @game.owl.target)
} else {
  none
}

pub live can_spell = not @game.is_caught() and not @is_falling
pub live can_dive = @refusal is none and not let_her_dive.running

pub live sniffs_left = @attempt.sniffs_left()
pub live has_sniffed = @attempt.has_sniffed()
pub live can_sniff = not @is_falling and @attempt.can_sniff()

pub live best_score = @journal.value.entry_for(@night).best

// The review waits until she has flown up with the word.
pub live is_over = @game.is_caught() and not let_her_dive.running

pub fn write(letter: Letter) {
  if @can_spell { @spelling.write(letter) }
}

pub fn spell(whole: Word) {
  if @can_spell { @spelling = Spelling { word: whole } }
}

pub fn erase() {
  if @can_spell { @spelling.erase(@game.hidden) }
}

pub fn move_cursor(by_places: Int) { @spelling.move_cursor(by_places) }

pub fn point_at(place: Place) { @spelling.cursor = place }

pub fn put_back() {
  if not @is_falling { @spelling = Spelling { word: @game.hidden } }
}

pub fn sniff() {
  if not @is_falling and @attempt.sniff() { save() }
}

pub action let_her_dive() {
  skip if running

  answer = copy (@forecast else return)
  rules_out = @game.owl.suspects.filter(it => not answer.fits(it))
  @last_flight = Flight { answer, rules_out, strikes_at: Clock.monotonic() + fall_time }
  @is_falling = true
  sound.fall()
  await sleep(fall_time)

  @is_falling = false
  @attempt.dive(@spelling.word) catch _ { panic("the word was allowed when she began to fall") }
  put_back()
  save()
  sound.strike(answer, @game.is_caught())
  await sleep(rise_time)
}

pub fn begin(chosen: Night) { switch_to(Attempt(chosen)) }

// Picks a night up where it was left, or begins it.
pub fn resume(chosen: Night) {
  switch_to(@journal.value.entry_for(chosen).replay(chosen) else Attempt(chosen))
}

pub fn resume_latest() {
  if Night.read(@journal.value.latest) is some(latest) { resume(latest) }
}

fn switch_to(take chosen: Attempt) {
  let_her_dive.stop()
  @attempt = chosen
  (@is_falling, @last_flight) = (false, none)
  put_back()
  save()
}

fn save() {
  progress = @attempt
  @journal.change(it => it.record(progress))
}
