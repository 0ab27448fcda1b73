// Writes positions for tests, with none of the program's own code, so a slip that's made in both
// drawing and reading can't cancel out.
pub module

import random
import geometry/grid { Player }

pub type Marks = [Player?; 121]

pub fn one_of(edit rng: random.Rng, choices: [Str]) -> Text { choices[rng.below(choices.size)] }

// Returns a diagram that begins with these rows, and is empty below them.
pub fn diagram_with(rows: [Str]) -> Text {
  rows.map(row => "{row}\n").join("") + "...........\n".repeat(11 - rows.size)
}

pub fn random_marks(edit rng: random.Rng) -> Marks {
  var marks: Marks = [none; 121]
  for edit mark in marks { mark = Player.all.get(rng.below(3)) }
  marks
}

pub fn write_mark(mark: Player?, edit rng: random.Rng) -> Text {
  match mark {
    some(:black) => one_of(edit rng, ["X", "x", "B", "b"])
    some(:white) => one_of(edit rng, ["O", "o", "W", "w"])
    none => "."
  }
}

// Each row has its own mix of the styles that README.md allows.
pub fn write_row(number: Int, cells: [Text], edit rng: random.Rng) -> Text {
  var words: List<Text> = [one_of(edit rng, ["", "{number}"])]
  words.extend(cells)
  words.push(one_of(edit rng, ["", "{number}"]))
  words.join(one_of(edit rng, ["", " ", "\t"]))
}

pub fn write_rows(marks: Marks, edit rng: random.Rng) -> List<Text> {
  var rows = List<Text>()
  for row in 0..11 {
    cells = marks[11 * row..11 * row + 11].map(mark => write_mark(mark, edit rng))

    // The styles start a row's cells in different places. The last five rows always step to the
    // right, so that the diagram can't lean left by chance.
    rows.push("    ".repeat(max(row - 5, 0)) + write_row(row + 1, cells, edit rng))
  }

  rows
}

// Nobody can win in the first 20 moves.
pub fn random_game(edit rng: random.Rng) -> List<Int> {
  var cells = List.filled_by(121, cell => cell)
  rng.shuffle(edit cells)
  cells[..2 + rng.below(19)]
}

pub fn write_move(cell: Int, edit rng: random.Rng) -> Text {
  letters = one_of(edit rng, ["abcdefghijk", "ABCDEFGHIJK"])
  "{Char(letters[cell % 11])}{cell / 11 + 1}"
}

pub fn random_moves(edit rng: random.Rng) -> List<Text> {
  random_game(edit rng).map(cell => write_move(cell, edit rng))
}

fn gap(edit rng: random.Rng) -> Text {
  one_of(edit rng, [" ", ",", ", ", "\n", "\r\n", " # k11\n", ",\n"])
}

// Any gap may come before the first word, and between a number and its move.
pub fn write_game(moves: [Text], edit rng: random.Rng) -> Text {
  var text = if rng.below(2) == 0 { "" } else { gap(edit rng) }
  for at, move in moves {
    before_move = gap(edit rng)
    text.add(one_of(edit rng, ["", "{at + 1}.", "{at + 1}.{before_move}"]))
    text.add(move)
    text.add(gap(edit rng))
  }

  text
}
