import widgets/toasts
import ./chooser { Chooser }
import ./controls { Controls }
import ./header { Header }
import ./help { Help }
import ./keyboard
import ./play
import ./review { Review }
import ./scene/picture { Picture }
import ./sharing
import ./sheets
import ./speaker { Speaker, WebAudio }
import ./tally { Tally }

with Speaker = WebAudio {}

task open_night {
  play.resume_latest()
  sharing.follow_link()
}

view Page() {
  <main id="game" tabindex="-1" autofocus on.keydown={keyboard.press(event)}>
    <div class="scene">
      <Header/>
      <Picture/>
      <Tally/>
    </div>
    if play.is_over {
      <Review
        key={(play.night.code(), play.game.dives.size)}
        opening={play.night.opening}
        finished={play.game}
      />
    } else {
      <Controls/>
    }
    match sheets.showing {
      some(:chooser) => <Chooser/>
      some(:help) => <Help/>
      none => {}
    }
    <toasts.ToastList/>
  </main>
}
