// The player's records, which the browser keeps.
import json { Json }
import storage
import ./game { Game }
import ./puzzles { Puzzle, yearbook }
import ./record { Record }

data Progress { records: Map<Text, Record> = Map() }
Progress is Json

live saved = storage.slot("progress", Progress {})

pub fn record_of(puzzle: Puzzle) -> Record { @saved.value.records.get(puzzle.id) else Record() }

// A tab that was asleep, or is quick, may not have heard of another's save yet.
pub fn read_again() { @saved.read_again() }

pub fn save_move(puzzle: Puzzle, game: Game) {
  @saved.change(it => it.records.get_or_insert(puzzle.id, Record()).add_move(game))
}

pub fn save_hint(puzzle: Puzzle) {
  @saved.change(it => it.records.get_or_insert(puzzle.id, Record()).add_hint())
}

// The number of the first puzzle that's still to be solved, or of the last if they all are.
pub fn next_number() -> Int {
  index =
    yearbook.find_where(puzzle => record_of(puzzle).mark == :unsolved) else return yearbook.size
  index + 1
}
