import random
import geometry/grid { Player }
import notation/names { parse_cell }
import ./model { Model, no_win, small_position }

test "a win is reported exactly when the model has one, and is as quick" (seed: u32, depth: Depth) {
  position = small_position(seed)
  var model = Model(position, position.to_move), search = CombinedSearch()
  needed = model.moves_to_win(position.to_move)
  expect forced_win(position, depth)?.moves == (if needed <= depth { needed } else { none })
  expect fewest_moves(edit search, position, depth) == (if needed <= depth { needed } else { none })
}

test "the winning moves are the model's, each with its own length" (seed: u32, depth: Depth) {
  position = small_position(seed)
  var model = Model(position, position.to_move)
  var search = CombinedSearch()
  var expected = List<(Int, Int)>()
  for move in position.empty_cells().list() {
    needed = model.moves_to_win_after(move, position.to_move)
    if needed <= depth { expected.push((needed, move)) }
  }

  wins = winning_moves(edit search, position, depth)
  expect wins.map(win => (win.moves, Int(win.move))) == expected.sorted()
}

test "the longest defences are the model's" (seed: u32, depth: Depth) {
  position = small_position(seed)
  var model = Model(position, position.to_move.opponent), search = CombinedSearch()
  cells = position.empty_cells().list()
  var lengths = Map<Cell, Int>()
  for cell in cells {
    needed = model.moves_to_win_after(cell, position.to_move)
    lengths[cell] = if needed <= depth { needed } else { no_win }
  }

  most = lengths.values().max() else panic("an unfinished game has an empty cell")
  longest = cells.filter(cell => lengths.get(cell) == most)
  expected: Defences = if most == no_win { :escape(longest) } else { :delay(longest, most) }
  expect longest_defences(edit search, position, depth) == expected
}

fn open_position(seed: u32, to_move: Player) -> Position {
  var rng = random.new(seed), black = Cells.empty(), white = Cells.empty()
  for cell in 0..121 {
    match rng.below(5) {
      0 => black = black.plus(cell)
      1 => white = white.plus(cell)
      else => {}
    }
  }

  Position(black, white, to_move)
}

test "the two searches agree on an open board" (seed: u32, to_move: Player) {
  position = open_position(seed, to_move)
  if position.victory() is not none { return }
  var racing = CombinedSearch(), on_board = CombinedSearch(0)
  expect winning_moves(edit racing, position, 5) == winning_moves(edit on_board, position, 5)
  expect longest_defences(edit racing, position, 5) == longest_defences(edit on_board, position, 5)
}

// Checks that the defences take no more searching than it takes to see that nothing is threatened.
// Each position that's searched is remembered, so that's the measure of the work.
fn expect_no_search_without_a_threat(black: Cells, white: Cells, defender: Player, depth: Depth) {
  var plain = CombinedSearch(), defending = CombinedSearch()
  expect fewest_moves(edit plain, Position(black, white, defender.opponent), depth) is none

  position = Position(black, white, defender)
  expect longest_defences(edit defending, position, depth) == :escape(position.empty_cells().list())
  expect defending.race.remembered <= plain.race.remembered
  expect defending.board.known.size <= plain.board.known.size
}

fn cells_named(names: Str) -> Cells {
  var cells = Cells.empty()
  for name in names.words() {
    cells = cells.plus(parse_cell(name) else panic("not a cell"))
  }

  cells
}

test "a quiet position isn't searched again for each defence" {
  black = cells_named("i11 e4 h10 j9 c8 c6 a11 e2 c10 h8 i6 h7")
  white = cells_named("a10 e11 k1 k7 e10 f1 j6 b9 d9 f3 k4 c9")
  expect_no_search_without_a_threat(black, white, :black, 6)
}

test "no defence is searched unless there's a threat" (seed: u32, defender: Player) {
  passed = open_position(seed, defender.opponent)
  if passed.victory() is not none { return }
  var search = CombinedSearch()
  for depth in 1..=5 {
    if forced_win(passed, depth) is not none { return }
    expect_no_search_without_a_threat(passed.stones(:black), passed.stones(:white), defender, depth)
  }
}
