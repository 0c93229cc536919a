import ./controls { Controls }
import ./keyboard

view Page() {
  <main id="game" tabindex="-1" autofocus on.keydown={keyboard.press(event)}>
    <h1>"Under the Owl"</h1>
    <Controls/>
  </main>
}
