import random
import geometry/positions { Position }
import ./diagram { draw }
import ./reading { blamed_line, read_position }
import ./writing { diagram_with, one_of, random_moves }

// Returns a game's entries, such as "2. g5 h4", each with a number and that many of the moves.
fn numbered_entries(moves: [Text], moves_each: Int, first_number: Int) -> List<Text> {
  var entries = List<Text>()
  for group in moves.chunks(moves_each) {
    entries.push("{first_number + entries.size}. {group.join(" ")}")
  }

  entries
}

// Returns the number that each way of counting gives the first four moves, written out in full.
// `after` is the side to move in the diagram, if there is one.
fn right_numberings(after: Player?) -> List<List<Text>> {
  var numberings = List<List<Text>>()
  for n in -3..=3 {
    if after is none and n != 1 { continue }
    numberings.push(["{n}.", "{n + 1}.", "{n + 2}.", "{n + 3}."])
    numberings.push(["{n}.", "{n}...", "{n + 1}.", "{n + 1}..."])

    // A first pair that has only one move can be numbered if that move is White's.
    rest: List<Text> = ["{n + 1}.", "{n + 1}...", "{n + 2}."]
    if after == :black { numberings.push([""] + rest) }
    if after == :white { numberings += [["{n}."] + rest, ["{n}..."] + rest] }
  }

  numberings
}

fn write_number(number: Str, edit rng: random.Rng) -> Text {
  digits = number.strip_suffix("...") else return number + one_of(edit rng, ["", " ", "\n"])
  digits + one_of(edit rng, ["...", ". ...", ".\n..."]) + one_of(edit rng, ["", " ", "\n"])
}

test "numbers may count moves or pairs, and start anywhere after a diagram" (seed: u32, first: u8) {
  var rng = random.new(seed)
  moves = random_moves(edit rng)
  (diagram, first_number) = if each(false, true) {
    (draw(Position.opening()), Int(first))
  } else {
    ("", 1)
  }

  entries = numbered_entries(moves, each(1, 2), first_number)
  expect read_position(diagram + entries.join("\n")) == read_position(moves.join(" "))
}

test "a record is read exactly when its numbers all come from one way of counting" {
  after = each(none, Player.black, Player.white)
  diagram = after.map(player => "{diagram_with(["..X........"])}{player.name} to move\n") else ""
  moves = ["b2", "e7", "g5", "h4"]
  position = read_position(diagram + moves.join(" "))
  numberings = right_numberings(after)
  choices = ["", "1.", "1...", "2.", "2...", "3.", "3..."]
  var rng = random.new(1)
  for choice in 0..choices.size.pow(moves.size) {
    var text = copy diagram, fitting = copy numberings
    for at, move in moves {
      number = choices[choice / choices.size.pow(at) % choices.size]
      text.add("{write_number(number, edit rng)}{move} ")
      fitting.retain(numbering => number.is_empty() or numbering[at] == number)
    }

    if fitting.is_empty() {
      expect blamed_line(text) is some(line) and line > diagram.count("\n")
    } else {
      expect read_position(text) == position
    }
  }
}

test "with Black to move, pairs may start with White's move only if Black's has no number" {
  diagram = draw(read_position("c2 f6"))
  expect read_position(diagram + "e7 9. g5 h4 10. i3") == read_position("c2 f6 e7 g5 h4 i3")
  expect read_position(diagram + "8. e7\n9. g5 h4\n10. i3") fails :at_line(
    16,
    :wrong_move_number(10),
  )
}

test "a move list is refused if its numbers show that moves are missing or out of order" {
  record = each(
    "1. f6 2. e7 4. g5 5. h4",
    "1. f6  4. g5\n2. e7  5. h4\n3. c3  6. d4",
    "1. f6 2. e7 3. a1\n\n1. c3 2. d4",
    "24. f6 25. e7",
  )
  expect read_position(record) fails :at_line(_, _)
}

test "a numbered game is refused if any of its entries are lost or moved" (seed: u32) {
  var rng = random.new(seed)
  moves = random_moves(edit rng)
  moves_each = each(1, 2)
  entries = numbered_entries(moves, moves_each, 1)
  var pasted = copy entries
  (a, b) = (rng.below(entries.size), rng.below(entries.size))
  match each(0..4) {
    0 => pasted.remove_range(min(a, b), max(a, b))
    1 => pasted.swap(a, b)
    2 => rng.shuffle(edit pasted)
    else => pasted = pasted[a..] + pasted[..a]
  }

  // "1. f6 e7 3. g5" may have lost its second pair, but it's also a whole game, numbered by moves.
  is_another_whole_game =
    moves_each == 2 and entries.size == 3 and pasted == [entries[0], entries[2]]
  if pasted == entries or is_another_whole_game { return }
  expect read_position(pasted.join("\n")) fails :at_line(_, _)
}

test "a wrong number is blamed on its own line" {
  expect blamed_line(each("f6\n3.\ne7", "f6\n2...\ne7", "f6\n2.\n...\ne7", "f6\n1...\n\n#")) == 2
  expect blamed_line("f6\n1.\n...l1") == 3
}
