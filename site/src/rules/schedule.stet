// The daily puzzles from 13 December 2026 to the end of 2036. They're listed, since drawing one
// that's new would mean drawing all of the earlier ones first.
import time { Date }
import ./word { Letter, Word, read_letter }

const first_day = Date { year: 2026, month: 12, day: 13 }.day_number()
const last_day = Date { year: 2036, month: 12, day: 31 }.day_number()
const dates = last_day - first_day + 1

// A code such as "frost-r", and the space or line break after it.
const code_size = 8

pub data Puzzle { start: Word, glimpsed: Letter }

// There's a puzzle for each date in turn, and none is there twice. They stay as text, since
// thousands of records would slow the page's start.
type Schedule { codes: Text }
  claim every later in 0..dates {
    puzzle_at(@codes, later) is not none
      and every earlier in 0..later { puzzle_at(@codes, earlier) != puzzle_at(@codes, later) }
  }

fn puzzle_at(codes: Str, number: Int) -> Puzzle? {
  if not 0 <= number < codes.size / code_size { return none }
  code = try codes.bytes[number * code_size..][..code_size - 1].utf8()
  (spelling, glimpse) = code.cut('-')
  Puzzle { start: try Word.read(spelling), glimpsed: try read_letter(try glimpse) }
}

// This is none if a code is misspelled or is there twice, or if there isn't one for each date.
fn Schedule.of(codes: Str) -> Schedule? {
  if codes.size != dates * code_size { return none }
  var puzzles = List<Puzzle>()
  for number in 0..dates {
    invariant puzzles.size == number and every at, it in puzzles { puzzle_at(codes, at) == it }

    puzzle = try puzzle_at(codes, number)
    if puzzles.has(puzzle) { return none }
    puzzles.push(puzzle)
  }

  Schedule { codes }
}

// Each line has a fortnight, from a Sunday.
const listed_text: Str = embed "puzzles.txt"

const listed = Schedule.of(listed_text)
  else panic("puzzles.txt has a bad or repeated code, or not one for each date")

// This is none for a date before the first or after the last.
pub fn puzzle_on(date: Date) -> Puzzle? { puzzle_at(listed.codes, date.day_number() - first_day) }
