// The game in progress, and what the player can do to it.
import storage
import ./flight { Flight, fall_time, rise_time }
import ./rules/attempt { Attempt }
import ./rules/finish { Finish }
import ./rules/journal { Journal }
import ./rules/night { Night }
import ./rules/salvage { read_journal }
import ./rules/turn { Turn }
import ./rules/word { Letter, Place, Word }
import ./sound
import ./today { today }

live slot =
  storage.slot("journal", Journal {}, from_text: read_journal, on.outside_change: catch_up())

pub live journal = @slot.value

var turn = Turn(Attempt(Night.read("snowy") else panic("it's a built-in word")))
var is_replay = false
pub var last_flight: Flight? = none

// Each part has a name of its own, so that typing doesn't redo what only depends on the game.
live attempt = @turn.attempt
pub live night = @attempt.night
pub live game = @attempt.game
pub live spelling = @turn.spelling
live is_falling = @turn.falling is not none

pub live refusal = @game.refusal(@spelling.word)

pub live can_spell = @turn.can_spell()
pub live can_dive = @refusal is none and not let_her_dive.running

pub live sniffs_left = @attempt.sniffs_left()
pub live has_sniffed = @attempt.has_sniffed()
pub live can_sniff = not @is_falling and @attempt.can_sniff()

pub live finish = Finish.of(@attempt, @is_replay)

live entry = @journal.entry_for(@night)

// The review waits until she has flown up with the word.
pub live is_over = @game.is_caught() and not let_her_dive.running

pub fn write(letter: Letter) { @turn.write(letter) }

pub fn spell(whole: Word) { @turn.spell(whole) }

pub fn erase() { @turn.erase() }

pub fn move_cursor(by_places: Int) { @turn.move_cursor(by_places) }

pub fn point_at(place: Place) { @turn.point_at(place) }

pub fn put_back() { @turn.put_back() }

pub fn sniff() {
  if not @turn.sniff() { return }
  sniffed = @attempt
  change_journal(it => it.record(sniffed))
  catch_up()
}

pub action let_her_dive() {
  skip if running

  answer = @turn.fall() else return
  rules_out = @game.owl.ruled_out_by(answer)
  @last_flight = Flight { answer, rules_out, strikes_at: Clock.monotonic() + fall_time }
  sound.fall()
  await sleep(fall_time)

  @turn.strike()
  sound.strike(answer, @game.is_caught())
  (struck, date) = (@attempt, today())
  @is_replay = change_journal(it => it.record_dive(struck, date)) == :finished(true)

  // Even a last strike leaves no review, if this tab had missed that its attempt was given up.
  if @entry.has_replaced(struck) { switch_to(@entry.latest_attempt(@night)) }
  catch_up()
  await sleep(rise_time)
}

// Picks a night up where it was left, or begins it.
pub fn resume(chosen: Night) {
  change_journal(it => it.latest = chosen.code())
  switch_to(@journal.entry_for(chosen).latest_attempt(chosen))
}

// This is `resume`, except that a night that was played to its end begins again.
pub fn begin(chosen: Night) {
  resume(chosen)
  if @game.is_caught() { start_over() }
}

// This is `resume`, except that a dive goes on if she's falling on that very night.
pub fn return_to(chosen: Night) {
  if not is_falling_on(chosen) { resume(chosen) }
}

fn is_falling_on(chosen: Night) -> Bool { @is_falling and chosen.code() == @night.code() }

// Goes to just before dive `number` of `reviewed`, counting from 0. Unless `gives_up` is set, it
// does nothing and returns false if that would cost an unfinished attempt a dive or a sniff.
pub fn play_on(reviewed: Finish, number: Int, gives_up: Bool = false) -> Bool {
  if is_falling_on(reviewed.night) and not gives_up { return false }
  seen = @attempt.number
  is_saved = change_journal(it => {
    if gives_up { it.start_over(reviewed.night, seen) }
    it.play_on(reviewed, number)
  })

  attempt_number = @journal.entry_for(reviewed.night).attempt_number
  if is_saved { switch_to(reviewed.attempt_before(number, attempt_number)) }
  is_saved
}

pub fn resume_latest() {
  if Night.read(@journal.latest) is some(latest) { resume(latest) } else { catch_up() }
}

// Gives up the game that's being shown, in every tab, and goes back to before her first dive.
pub fn start_over() {
  (again, seen) = (@night, @attempt.number)
  change_journal(it => it.start_over(again, seen))
  switch_to(@entry.latest_attempt(again))
}

fn switch_to(take chosen: Attempt) {
  let_her_dive.stop()
  (@turn, @last_flight) = (Turn(chosen), none)
  @is_replay = @entry.latest_game().is_replay
}

// Every save goes through here. The slot only sets the old text aside if none of it could be read.
fn change_journal<R: Owned>(make_change: pure fn(edit Journal) -> R) -> R {
  (outcome, unread) = @slot.change(it => (make_change(edit it), it.unread.take()))
  if unread is some(text) { _ = Storage.set(:local, "journal.unread", text) }
  outcome
}

// Follows the saved game if it has moved on, as it has if another tab got in before a move here, or
// gave this attempt up. A review stays, since it can be read beside a new attempt.
fn catch_up() {
  if @game.is_caught() { return }
  if @journal.ahead_of(@attempt) is some(ahead) { switch_to(ahead) }
}
