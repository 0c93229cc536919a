// What's under the picture while a game is on.
import ./keyboard { Keyboard, focus_game }
import ./play
import ./prompt { Prompt }
import ./wording

pub view Controls() {
  live is_changed = play.spelling.word != play.game.hidden

  <section class="controls" aria-label="Your move">
    <Prompt/>
    <p class="verdict" class.refused={play.refusal is not none} role="status">
      {wording.verdict(play.game, play.spelling.word)}
    </p>
    <Keyboard/>
    <div class="actions">
      <button
        disabled={not play.can_sniff}
        on.click={
          play.sniff()
          focus_game()
        }
      >
        "Sniff ({play.sniffs_left})"
      </button>
      <button
        disabled={not @is_changed or not play.can_spell}
        on.click={
          play.put_back()
          focus_game()
        }
      >
        "Put back"
      </button>
      <button
        class="primary"
        disabled={not play.can_dive}
        on.click={
          play.let_her_dive()
          focus_game()
        }
      >
        "{if @is_changed { "Hide in" } else { "Stay in" }} {play.spelling.word.text()}"
      </button>
    </div>
  </section>
}
