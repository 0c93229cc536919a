// The dialog where the player picks which night to play.
import icons { Icon }
import ./play
import ./rules/night { Night }
import ./rules/word { Word }
import ./sheets { Sheet }
import ./today { today }

const seeds = 1_000_000_000

pub view Chooser() {
  <Sheet title="New night">
    <div class="choices">
      <Choice name="Tonight's puzzle" icon={icons.calendar} on.choose={open_tonight()}>
        "A moonlit night that's the same for everyone today."
      </Choice>
      <Choice name="Moonlit night" icon={icons.moon} on.choose={choose(at_random(true))}>
        "Any word, and she has already glimpsed one letter."
      </Choice>
      <Choice name="Dark night" icon={icons.cloud_snow} on.choose={choose(at_random(false))}>
        "Any word, and she knows nothing yet."
      </Choice>
      <Choice name="This night again" icon={icons.rotate_ccw} on.choose={start_over()}>
        "Go back to {play.night.opening.hidden.text()}, before her first dive."
      </Choice>
    </div>
    <OwnWord/>
  </Sheet>
}

view Choice(name: Str, icon: icons.Drawing, on.choose, children: view()) {
  <button class="plain choice" on.click={on.choose()}>
    <Icon name={icon}/>
    <strong>{name}</strong>
    <small>children()</small>
  </button>
}

view OwnWord() {
  var typed = ""
  var problem = ""

  fn begin() {
    start = Word.read(@typed.trim()) else {
      @problem = "The word needs five letters, from A to Z."
      return
    }

    match Night.of(start) {
      some(own) => choose(own)
      none => @problem = "{start.text()} isn't in the lemmings' list of words."
    }
  }

  <form on.submit={begin()}>
    <label>
      "Or hide your own word"
      <input
        value={edit @typed}
        on.input={@problem = ""}
        autocomplete="off"
        autocapitalize="characters"
        spellcheck="false"
      />
    </label>
    <button>"Hide it"</button>
    <p role="alert">{@problem}</p>
  </form>
}

fn choose(chosen: Night) {
  play.open_night(chosen, restarts_if_finished: true)
  sheets.close()
}

fn start_over() {
  play.start_over()
  sheets.close()
}

fn open_tonight() {
  play.open_night(Night.on(today()))
  sheets.close()
}

fn at_random(is_moonlit: Bool) -> Night { Night.drawn(Random.below(seeds), is_moonlit) }
