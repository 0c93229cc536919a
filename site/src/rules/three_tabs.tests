// A model of the logbook's rules, which is compared with the journal while three tabs play.
import json
import ./attempt { Attempt }
import ./finish { Finish }
import ./game { Dive }
import ./helpers { date_of, night_of, played }
import ./journal { DiveOutcome, Journal }
import ./logbook { listed_nights, scores_of }
import ./night { Night }
import ./word { Word }

// A tab only hears of the others' moves after one of its own, so its attempt may be far out of
// date.
type Tab = u8 where it < 3

type Move =
  | dive(choice: u8)
  | play_out
  | sniff
  | start_over
  | open(is_chest: Bool)
  | next_day
  | play_on(game: u8, dive: u8)

type Moves = List<(Tab, Move)> where it.size <= 24

// The tickets' rules, on a plain list of all the games that have been finished. `ended` has the
// tabs that still show an attempt whose place has been taken by another.
data Model {
  games: List<(Text, List<Dive>)> = [],
  dived: List<Text> = [],
  kept: Set<Int> = Set(),
  ended: Set<Int> = Set(),
}

fn Model.end_attempts(edit self, night: Night, tabs: [Attempt]) {
  for tab, shown in tabs {
    if shown.night.code() == night.code() { @ended.add(tab) }
  }
}

fn Model.games_of(self, code: Str) -> List<List<Dive>> {
  @games.filter(it => it.0 == code).map(it => it.1)
}

fn catch_up(journal: Journal, edit attempt: Attempt) {
  if journal.ahead_of(attempt) is some(saved) { attempt = saved }
}

fn strike(edit journal: Journal, edit model: Model, edit attempt: Attempt, next: Word, day: Int) {
  code = attempt.night.code()
  attempt.dive(next)
  saved = journal.entry_for(attempt.night).restore(attempt.night) else panic("it's an honest save")
  is_shared = saved.game.dives == attempt.game.dives
  goes_on =
    attempt.game.dives.starts_with(saved.game.dives) and attempt.sniffs.starts_with(saved.sniffs)
  outcome = journal.record_dive(attempt, date_of(2027, 1, day))
  if goes_on or attempt.game.is_caught() {
    model.dived = [code] + model.dived.filter(it => it != code)
  }

  if not attempt.game.is_caught() {
    expect outcome == if goes_on { DiveOutcome.saved } else { :taken_back }
    return catch_up(journal, edit attempt)
  }

  if code == "chest-s" and day == 10 { model.kept.add(day) }
  if is_shared { return }
  expect outcome == :finished(not model.games_of(code).is_empty())
  model.games.push((code, attempt.game.dives))
}

// A sniff, a dive or a whole game in an attempt that has ended saves nothing, and leads to the new
// attempt.
fn move_too_late(journal: Journal, edit attempt: Attempt, move: Move, day: Int) {
  var after = copy journal
  if move is :sniff and attempt.sniff() { after.record(attempt) }
  while move is not :sniff and not attempt.game.is_caught() {
    attempt.dive(copy attempt.game.hidden)
    expect after.record_dive(attempt, date_of(2027, 1, day)) == :taken_back
    if move is :dive(_) { break }
  }

  expect Journal { ..after, latest: journal.latest } == journal
  catch_up(journal, edit attempt)
  expect attempt == journal.entry_for(attempt.night).restore(attempt.night)
}

// Plays on from a dive of any game that has been finished, unless an attempt under way would lose
// by it.
fn play_on(
  edit journal: Journal,
  edit model: Model,
  edit tabs: List<Attempt>,
  tab: Tab,
  game: Int,
  dive: Int,
) {
  if model.games.is_empty() { return }
  (code, dives) = model.games[game % model.games.size]
  (night, earlier) = (night_of(code), dives[..dive % dives.size])
  whole = played(night, dives.map(it => it.carried.text()).join(" "))
  reviewed = Finish.of(whole, false) else panic("it was finished")
  saved = journal.entry_for(night).restore(night) else panic("it's an honest save")
  is_free =
    saved.game.is_caught() or (earlier.starts_with(saved.game.dives) and saved.sniffs.is_empty())
  expect journal.play_on(reviewed, earlier.size) == is_free
  attempt = journal.entry_for(night).restore(night) else panic("it's an honest save")
  expect attempt.game.dives[..] == if is_free { earlier } else { saved.game.dives[..] }
  expect attempt.sniffs == if is_free { [] } else { saved.sniffs }
  if saved.game.is_caught() { model.end_attempts(night, tabs) }
  tabs[tab] = attempt
  _ = model.ended.swap_remove(tab)
}

test "whatever three tabs do, the logbook agrees with a plain list of their games" (moves: Moves) {
  set_time_limit(2m)
  (chest, frost) = (night_of("chest-s"), night_of("frost-r"))
  var journal = Journal {}, model = Model {}, tabs = List.filled(3, Attempt(chest)), day = 9
  for (tab, move) in moves {
    edit attempt = tabs[tab]
    match move {
      :dive(_) | :play_out | :sniff if model.ended.has(tab) => if not attempt.game.is_caught() {
        move_too_late(journal, edit attempt, move, day)
        _ = model.ended.swap_remove(tab)
      }
      :dive(choice) => if not attempt.game.is_caught() {
        open = attempt.game.hiding_places()
        strike(edit journal, edit model, edit attempt, open[Int(choice) % open.size], day)
      }
      :play_out => while not attempt.game.is_caught() {
        strike(edit journal, edit model, edit attempt, copy attempt.game.hidden, day)
      }
      :sniff => if attempt.sniff() {
        journal.record(attempt)
        catch_up(journal, edit attempt)
      }
      :start_over => {
        journal.start_over(attempt.night)
        attempt = journal.entry_for(attempt.night).latest_attempt(attempt.night)
        expect attempt.game == attempt.night.opening and attempt.sniffs == []
        model.end_attempts(tabs[tab].night, tabs)
        _ = model.ended.swap_remove(tab)
      }
      :open(is_chest) => {
        night = if is_chest { chest } else { frost }
        attempt = journal.entry_for(night).latest_attempt(night)
        _ = model.ended.swap_remove(tab)
      }
      :play_on(game, dive) => play_on(edit journal, edit model, edit tabs, tab, game, dive)
      :next_day => day = min(day + 1, 11)
    }

    journal = json.decode<Journal>(json.encode(journal))
    expect listed_nights(journal) == model.dived
    expect journal.kept_dates.keys() == model.kept.map(it => date_of(2027, 1, it))
    for night in [chest, frost] {
      (games, scores) = (model.games_of(night.code()), scores_of(journal.entry_for(night), night))
      expect (scores is none) == games.is_empty()
      longest = games.map(it => it.size).max() else continue
      expect scores?.first?.game.dives == games[0] and scores?.first?.is_replay == false
      at = games.find_where(it => it.size == longest) else panic("one is the longest")
      some(:earned(best)) = scores?.best else panic("the best has no game")
      expect best.game.dives == games[at] and best.is_replay == (at > 0)
    }
  }
}
