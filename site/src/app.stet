import ./controls { Controls }
import ./keyboard
import ./play
import ./review { Review }
import ./scene/picture { Picture }
import ./tally { Tally }

view Page() {
  <main id="game" tabindex="-1" autofocus on.keydown={keyboard.press(event)}>
    <header><h1>"Under the Owl"</h1></header>
    <Picture/>
    <Tally/>
    if play.is_over { <Review opening={play.opening} finished={play.game}/> } else { <Controls/> }
  </main>
}
