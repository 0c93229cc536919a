// The daily puzzles from 13 December 2026 to the end of 2036. They're listed, since drawing one
// that's new would mean drawing all of the earlier ones first.
import time { Date }
import ./word { Letter, Word, read_letter }

const first_day = Date { year: 2026, month: 12, day: 13 }.day_number()
const last_day = Date { year: 2036, month: 12, day: 31 }.day_number()

pub data Puzzle { start: Word, glimpsed: Letter }

// There's a puzzle for each date in turn, and none is there twice.
type Schedule { puzzles: List<Puzzle> }
  claim @puzzles.size == last_day - first_day + 1
  claim every later in 0..@puzzles.size {
    every earlier in 0..later { @puzzles[earlier] != @puzzles[later] }
  }

// Reads codes such as "frost-r" that have spaces or line breaks between them. It's none if one of
// them is misspelled or is there twice, or if there isn't one for each date.
fn Schedule.read(text: Str) -> Schedule? {
  var puzzles = List<Puzzle>()
  for code in text.words() {
    (spelling, glimpse) = code.cut('-')
    puzzle = Puzzle { start: try Word.read(spelling), glimpsed: try read_letter(try glimpse) }
    if puzzles.has(puzzle) { return none }
    puzzles.push(puzzle)
  }

  if puzzles.size != last_day - first_day + 1 { return none }
  Schedule { puzzles }
}

// Each line has a fortnight, from a Sunday.
const listed_text: Str = embed "puzzles.txt"

const listed = Schedule.read(listed_text)
  else panic("puzzles.txt has a bad or repeated code, or not one for each date")

// This is none for a date before the first or after the last.
pub fn puzzle_on(date: Date) -> Puzzle? { listed.puzzles.get(date.day_number() - first_day) }

pub proof fn lists_each_once(earlier: Date, later: Date) {
  require first_day <= earlier.day_number() < later.day_number() <= last_day
  claim puzzle_on(earlier) is some(one) and puzzle_on(later) is some(other) and one != other
}
