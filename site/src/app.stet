import ./controls { Controls }
import ./keyboard
import ./scene/picture { Picture }

view Page() {
  <main id="game" tabindex="-1" autofocus on.keydown={keyboard.press(event)}>
    <Picture/>
    <Controls/>
  </main>
}
