// Which letter each lemming carries, and how its tile looks.
import ../rules/game { Game }
import ../rules/spelling { Spelling }
import ../rules/word { Letter, Place }

pub table Coloring | face: Str | edge: Str {
  plain            | "#f6f1e4" | "#b9ad94"
  changed          | "#7cf0c8" | "#36a888"
  refused          | "#ff9d8f" | "#c25d55"
  found            | "#ffc83d" | "#bd8410"
}

// `was` is the letter that this one would replace.
pub data Tile { letter: Letter, coloring: Coloring, was: Letter? = none, has_cursor: Bool = false }

pub fn tile_at(game: Game, spelling: Spelling, place: Place) -> Tile {
  letter = spelling.word.letters[place]
  held = game.hidden.letters[place]
  has_cursor = place == spelling.cursor and not game.is_caught()
  if letter != held {
    is_allowed = game.refusal(spelling.word) is none
    return Tile {
      letter,
      coloring: if is_allowed { :changed } else { :refused },
      was: held,
      has_cursor,
    }
  }

  is_found = game.is_caught() or game.owl.clues.any(it => it.is_at(place))
  Tile { letter, coloring: if is_found { :found } else { :plain }, has_cursor }
}
