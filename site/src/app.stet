import ./controls { Controls }
import ./keyboard
import ./scene/picture { Picture }
import ./tally { Tally }

view Page() {
  <main id="game" tabindex="-1" autofocus on.keydown={keyboard.press(event)}>
    <header><h1>"Under the Owl"</h1></header>
    <Picture/>
    <Tally/>
    <Controls/>
  </main>
}
