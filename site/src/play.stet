// The game in progress, and what the player can do to it.
import storage
import ./flight { Flight, fall_time, rise_time }
import ./rules/attempt { Attempt }
import ./rules/finish { Finish }
import ./rules/journal { Journal }
import ./rules/night { Night }
import ./rules/salvage { read_journal }
import ./rules/turn { Turn }
import ./rules/word { Letter, Place, Word }
import ./sound
import ./today { today }

live slot =
  storage.slot("journal", Journal {}, from_text: read_journal, on.outside_change: catch_up())

pub live journal = @slot.value

var turn = Turn(Attempt(Night.read("snowy") else panic("it's a built-in word")))
pub var last_flight: Flight? = none

// The game to review, once the journal has counted it. It isn't worked out from the save, which
// only says whether its latest attempt is a replay, and another tab may have moved that on.
pub var finish: Finish? = none

// Each part has a name of its own, so that typing doesn't redo what only depends on the game.
live attempt = @turn.attempt
pub live night = @attempt.night
pub live game = @attempt.game
pub live spelling = @turn.spelling
live is_falling = @turn.falling is not none

pub live refusal = @game.refusal(@spelling.word)

pub live can_spell = @turn.can_spell()
pub live can_dive = @refusal is none and not let_her_dive.running

pub live sniffs_left = @attempt.sniffs_left()
pub live has_sniffed = @attempt.has_sniffed()
pub live can_sniff = not @is_falling and @attempt.can_sniff()

// The review waits until she has flown up with the word.
pub live is_over = @game.is_caught() and not let_her_dive.running

pub fn write(letter: Letter) { @turn.write(letter) }

pub fn spell(whole: Word) { @turn.spell(whole) }

pub fn erase() { @turn.erase() }

pub fn move_cursor(by_places: Int) { @turn.move_cursor(by_places) }

pub fn point_at(place: Place) { @turn.point_at(place) }

pub fn put_back() { @turn.put_back() }

pub fn sniff() {
  if not @turn.sniff() { return }
  sniffed = @attempt
  change_journal(it => it.record(sniffed))
  catch_up()
}

pub action let_her_dive() {
  skip if running

  answer = @turn.fall() else return
  rules_out = @game.owl.ruled_out_by(answer)
  @last_flight = Flight { answer, rules_out, strikes_at: Clock.monotonic() + fall_time }
  sound.fall()
  await sleep(fall_time)

  @turn.strike()
  sound.strike(answer, @game.is_caught())
  (struck, date) = (@attempt, today())
  match change_journal(it => it.record_dive(struck, date)) {
    :saved => {}
    :taken_back => show_saved(struck.night)
    :finished(is_replay) => @finish = Finish.of(struck, is_replay)
  }

  await sleep(rise_time)
}

pub fn is_falling_on(chosen: Night) -> Bool { @is_falling and chosen.code() == @night.code() }

// Shows a night as it was saved, so a dive that she's falling on is taken back. A finished one
// shows its review, unless it's to restart.
pub fn open_night(chosen: Night, restarts_if_finished: Bool = false) {
  change_journal(it => it.latest = chosen.code())
  show_saved(chosen)
  if restarts_if_finished and @game.is_caught() { start_over() }
}

// Opens the night of the last visit, or else brings the first night up to date.
pub fn load() {
  if Night.read(@journal.latest) is some(latest) { open_night(latest) } else { catch_up() }
}

// Goes to just before dive `number` of `reviewed`, counting from 0. It does nothing and returns
// false if that would cost an unfinished attempt a dive or a sniff.
pub fn play_on(reviewed: Finish, number: Int) -> Bool {
  if is_falling_on(reviewed.night) { return false }
  is_saved = change_journal(it => it.play_on(reviewed, number))
  if is_saved { show_saved(reviewed.night) }
  is_saved
}

pub fn give_up_and_play_on(reviewed: Finish, number: Int) {
  give_up(reviewed.night, it => _ = it.play_on(reviewed, number))
}

// Gives up the game that's being shown, and goes back to before her first dive.
pub fn start_over() {
  give_up(@night, _ => {})
}

// Ends a night's attempt in every tab, and shows the new one. `then` is part of the same save, so
// that no tab sees what's between.
fn give_up(take chosen: Night, then: pure fn(edit Journal)) {
  // Other tabs know that their attempt has ended by the new one's higher number. If the save has
  // been lost, this tab's number is all that there is to count on from.
  shown_number = @attempt.number
  change_journal(it => {
    it.start_over(chosen, shown_number)
    then(edit it)
  })

  show_saved(chosen)
}

fn show_saved(chosen: Night) { show(@journal.entry_for(chosen).latest_attempt(chosen)) }

fn show(take saved: Attempt) {
  let_her_dive.stop()
  @finish = Finish.of(saved, @journal.entry_for(saved.night).latest_game().is_replay)
  (@turn, @last_flight) = (Turn(saved), none)
}

// Every save goes through here. The slot only sets the old text aside if none of it could be read.
fn change_journal<R: Owned>(make_change: pure fn(edit Journal) -> R) -> R {
  (outcome, unread) = @slot.change(it => (make_change(edit it), it.unread.take()))
  if unread is some(text) { _ = Storage.set(:local, "journal.unread", text) }
  outcome
}

// Follows the saved game if it has moved on, as it has if another tab got in before a move here, or
// gave this attempt up. A review stays, since it can be read beside a new attempt.
fn catch_up() {
  if @game.is_caught() { return }
  if @journal.ahead_of(@attempt) is some(ahead) { show(ahead) }
}
