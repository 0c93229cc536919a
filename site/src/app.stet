import widgets/dialog
import widgets/toasts
import ./chooser { Chooser }
import ./controls { Controls }
import ./header { Header }
import ./help { Help }
import ./keyboard
import ./logbook { Logbook }
import ./play
import ./review { LatestReview }
import ./scene/picture { Picture }
import ./sharing
import ./sheets
import ./speaker { Speaker, WebAudio }
import ./tally { Tally }

with Speaker = WebAudio {}

task start {
  play.load()
  sharing.follow_link()
}

view Page() {
  <main id="game" tabindex="-1" autofocus on.keydown={keyboard.press(event)}>
    <div class="scene">
      <Header/>
      <Picture/>
      <Tally/>
    </div>
    if play.is_over and play.finish is some(finish) {
      <LatestReview key={(finish.night.code(), finish.score())} finish={finish}/>
    } else {
      <Controls/>
    }
    match sheets.showing {
      some(:chooser) => <Chooser/>
      some(:help) => <Help/>
      some(:logbook) => <Logbook/>
      none => {}
    }
    <dialog.ConfirmDialog/>
    <toasts.ToastList class="toasts"/>
  </main>
}
