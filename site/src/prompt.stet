// The line above the verdict. It says what to do, or offers the words that have been sniffed out.
import ./keyboard { focus_game }
import ./play
import ./rules/scent { scents }
import ./wording

pub view Prompt() {
  <div class="prompt" aria-live="polite">
    if play.has_sniffed {
      "They smell"
      for scent in scents(play.game) key scent.text() {
        <button
          class="small scent"
          on.click={
            play.spell(scent)
            focus_game()
          }
        >
          {scent.text()}
        </button>
      }
    } else {
      {wording.prompt(play.night, play.game)}
    }
  </div>
}
