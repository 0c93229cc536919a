// What's under the picture once the word is caught: the score, and the hiding places that were
// open.
import widgets/dialog
import widgets/tabs
import ./keyboard { focus_game }
import ./play
import ./rules/finish { Finish }
import ./rules/game { Game }
import ./rules/hindsight { Crossroads, best_route, look_back }
import ./rules/logbook { best_to_compare }
import ./rules/word { Word, capital }
import ./sharing
import ./sheets
import ./wording

// A longer list of far-off words would bury the ones that were in reach.
const most_listed = 24

// The game that has just been played.
pub view LatestReview(finish: Finish) {
  <Review id="latest" finish={finish}>
    <button
      on.click={
        play.open_night(play.night, restarts_if_finished: true)
        focus_game()
      }
    >
      "Try again"
    </button>
    <button class="primary" on.click={sheets.open(:chooser)}>"Another night"</button>
  </Review>
}

// The logbook may show one over another, so each has an `id`. The children are more buttons.
pub view Review(id: HtmlName, finish: Finish, children: view()) {
  live history = look_back(finish.game)
  live longest = @history[0].best()
  live entry = play.journal.entry_for(finish.night)
  live own_best = best_to_compare(@entry, finish.night, @longest)
  var selected = finish.score() - 1

  <section class="review" aria-labelledby="{id}-result">
    <div class="summary">
      <hgroup>
        <h2 id="{id}-result" tabindex="-1" autofocus>
          "You lasted {wording.dives(finish.score())}"
        </h2>
        <p>{wording.comparison(finish.score(), @longest, @own_best)}</p>
      </hgroup>
      <div class="row">
        <button on.click={sharing.copy_result(finish, @longest)}>"Copy result"</button>
        children()
      </div>
    </div>
    <tabs.Tabs
      id="{id}-history"
      class="dives"
      aria-label="Dives"
      items={List.filled_by(@history.size, number => number)}
      selected={@selected}
      on.select={@selected = value}
    >
      view label(number) {
        <DiveLabel number={number} crossroads={@history[number]}/>
      }
    </tabs.Tabs>
    <tabs.Panel id="{id}-history">
      <HidingPlaces
        number={@selected}
        crossroads={@history[@selected]}
        on.play_on={play_on(finish, @selected)}
      />
    </tabs.Panel>
    <LongestEscape opening={finish.night.opening}/>
  </section>
}

// A night has one attempt at a time, and one that's unfinished is only given up if the player says
// so.
action play_on(finish: Finish, number: Int) {
  skip if running

  if not play.play_on(finish, number) {
    is_agreed = await dialog.confirm(
      "Give up your unfinished try?",
      detail: "You have one on this night, and playing on from dive {number + 1} takes its place.",
      accept: "Give it up",
      decline: "Keep it",
      is_destructive: true,
    )
    if not is_agreed { return }
    play.give_up_and_play_on(finish, number)
  }

  sheets.close()
}

// The search takes a moment, so it waits until it's wanted.
view LongestEscape(opening: Game) {
  var is_wanted = false

  <details on.toggle={@is_wanted = true}>
    <summary>"Show a longest escape"</summary>
    if @is_wanted { <p class="route">{wording.route(best_route(opening))}</p> }
  </details>
}

view DiveLabel(number: Int, crossroads: Crossroads) {
  live lost = crossroads.best() - crossroads.taken()

  <span class="sr-only">"Dive {number + 1}: "</span>
  <b class.hit={crossroads.dive.answer.is_hit()}>{capital(crossroads.dive.answer.letter)}</b>
  <small class.lost={@lost > 0}>
    if @lost > 0 { "−{@lost}" } else { "✓" }
  </small>
}

view HidingPlaces(number: Int, crossroads: Crossroads, on.play_on) {
  <h3>"Hiding places that were open before dive {number + 1}"</h3>
  <p class="account">{wording.account(crossroads)}</p>
  <button class="play-on" on.click={on.play_on()}>"Play on from here"</button>
  <dl>
    for lasts, group in crossroads.places_by_length() {
      <div class.best={lasts == crossroads.best()}>
        <dt>"Good for {wording.dives(lasts)}"</dt>
        <dd><Words words={group} chosen={crossroads.dive.carried}/></dd>
      </div>
    }
    if not crossroads.out_of_reach.is_empty() {
      <div class="far">
        <dt>"Out of reach"</dt>
        <dd>
          if crossroads.out_of_reach.size <= most_listed {
            <Words words={crossroads.out_of_reach} chosen={crossroads.dive.carried}/>
          } else {
            "{wording.words(crossroads.out_of_reach.size)} that she also suspected"
          }
        </dd>
      </div>
    }
  </dl>
}

view Words(words: [Word], chosen: Word) {
  <ul>
    for listed in words key listed.text() {
      <li aria-current={if listed == chosen { "true" } else { "false" }}>
        {listed.text()}
      </li>
    }
  </ul>
}
