import icons { Icon }
import widgets/toasts
import ./chooser { Chooser }
import ./controls { Controls }
import ./keyboard
import ./play
import ./review { Review }
import ./scene/picture { Picture }
import ./sharing
import ./sheets
import ./tally { Tally }

task open_night {
  play.resume_latest()
  sharing.follow_link()
}

view Page() {
  <main id="game" tabindex="-1" autofocus on.keydown={keyboard.press(event)}>
    <header>
      <h1>"Under the Owl"</h1>
      <button class="ghost" on.click={sheets.open(:chooser)}>
        <Icon name={icons.moon_star}/>
        "New night"
      </button>
    </header>
    <Picture/>
    <Tally/>
    if play.is_over {
      <Review
        key={(play.night.code(), play.game.dives.size)}
        opening={play.night.opening}
        finished={play.game}
      />
    } else {
      <Controls/>
    }
    match sheets.showing {
      some(:chooser) => <Chooser/>
      none => {}
    }
    <toasts.ToastList/>
  </main>
}
