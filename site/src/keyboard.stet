// The keys on the screen, which also show what the owl knows about each letter.
import icons { Icon }
import ./play
import ./rules/owl { Owl }
import ./rules/word { Letter, capital, read_letter }

const rows: List<Text> = ["qwertyuiop", "asdfghjkl", "zxcvbnm"]

table Standing | note: Str {
  untested     | ""
  shadowed     | ", under her shadow"
  found        | ", found"
  missed       | ", ruled out"
}

fn standing_of(owl: Owl, letter: Letter) -> Standing {
  match owl.clues.first_where(it => it.letter == letter) {
    some(given) => if given.is_hit() { :found } else { :missed }
    none => if letter == owl.target and not owl.is_sure() { :shadowed } else { :untested }
  }
}

pub view Keyboard() {
  <div class="keyboard" role="group" aria-label="Letters">
    for number, row in rows key number {
      <div>
        for byte in row.bytes {
          letter = Letter.of(byte) else continue
          <LetterKey letter={letter}/>
        }
        if number == rows.size - 1 {
          <button
            class="key erase"
            aria-label="Erase"
            tabindex="-1"
            on.click={
              play.erase()
              focus_game()
            }
          >
            <Icon name={icons.delete}/>
          </button>
        }
      </div>
    }
  </div>
}

// Tab skips these, since anyone who has a Tab key has the letters too.
view LetterKey(letter: Letter) {
  live standing = standing_of(play.game.owl, letter)

  <button
    class="key {@standing.name}"
    aria-label="{capital(letter)}{@standing.note}"
    tabindex="-1"
    on.click={
      play.write(letter)
      focus_game()
    }
  >
    {capital(letter)}
  </button>
}

// Handles a key of the real keyboard.
pub fn press(event: KeyEvent) {
  if event.ctrl or event.meta or event.alt or play.is_over { return }
  match event.key {
    "Backspace" => play.erase()
    "Escape" => play.put_back()
    "ArrowLeft" => play.move_cursor(-1)
    "ArrowRight" => play.move_cursor(1)
    // A key that's held down mustn't run through dive after dive.
    "Enter" if event.target_is_self => if not event.repeat { play.let_her_dive() }
    else => play.write(read_letter(event.key) else return)
  }

  event.prevent_default()
  focus_game()
}

// Takes the focus off whichever button was last used, so that Enter starts the dive again.
pub fn focus_game() { Window.focus("game") }
