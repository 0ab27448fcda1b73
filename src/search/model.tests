// A slow and obvious player of Hex, to compare the search with. It tries every move for both sides
// on a grid of marks, and uses no shifts, bridges or pruning.
import random
import geometry/bitboard { Cells }
import geometry/grid { Cell, Player }
import geometry/positions { Position }

pub const no_win = 1000

type Marks = [Player?; 121]

pub type Model { attacker: Player, marks: Marks, known: Map<(Marks, Player), Int> = Map() }

pub fn Model.new(position: Position, attacker: Player) -> Model {
  var marks: Marks = [none; 121]
  for player in Player.all {
    for cell in position.stones(player).list() { marks[cell] = player }
  }

  Model { attacker, marks }
}

// Returns how many more stones the attacker needs if both sides play their best, or `no_win`.
pub fn Model.moves_to_win(edit self, to_move: Player) -> Int {
  if @known.get((@marks, to_move)) is some(moves) { return moves }

  // The attacker wants the fewest moves, and the defender the most. Each starts from their worst
  // result, which stands if the other side has just connected.
  var best = if to_move == @attacker { no_win } else { 0 }
  if not is_connected(@marks, to_move.opponent) {
    for cell in 0..121 {
      if @marks[cell] is not none { continue }
      moves = @moves_to_win_after(cell, to_move)
      best = if to_move == @attacker { min(best, moves) } else { max(best, moves) }
    }
  }

  @known[(@marks, to_move)] = best
  best
}

// The same, if `player` begins with this cell.
pub fn Model.moves_to_win_after(edit self, cell: Cell, player: Player) -> Int {
  @marks[cell] = player
  rest = @moves_to_win(player.opponent)
  @marks[cell] = none
  if player == @attacker and rest != no_win { rest + 1 } else { rest }
}

fn is_connected(marks: Marks, player: Player) -> Bool {
  var seen = [false; 121]
  var pending = List.filled_by(11, i => if player == :black { (0, i) } else { (i, 0) })
  while pending.pop() is some((row, column)) {
    if not (0 <= row < 11 and 0 <= column < 11) { continue }
    if seen[row * 11 + column] or marks[row * 11 + column] != player { continue }
    if (if player == :black { row } else { column }) == 10 { return true }
    seen[row * 11 + column] = true
    for (down, across) in [(-1, 0), (-1, 1), (0, -1), (0, 1), (1, -1), (1, 0)] {
      pending.push((row + down, column + across))
    }
  }

  false
}

// Returns an unfinished game with so few empty cells that the model can play it out.
pub fn small_position(seed: u32) -> Position {
  var rng = random.new(seed)
  loop {
    position = if rng.below(3) == 0 { scattered(edit rng) } else { in_a_window(edit rng) }
    if position.victory() is none { return position }
  }
}

const empty_count = 9

// The stones are random, and the gaps are cut in whichever chain has won.
fn scattered(edit rng: random.Rng) -> Position {
  var black = Cells.empty(), empty = Cells.empty()
  for cell in 0..121 {
    if rng.below(2) == 0 { black = black.plus(cell) }
  }

  while empty.size() < empty_count {
    // Either side may be given the gaps so far, so that later ones matter too.
    with_gaps = if rng.below(2) == 0 { black.union(empty) } else { black.difference(empty) }
    full = Position(with_gaps, Cells.all().difference(with_gaps), :black)
    chain = full.victory()?.chain else panic("a full board has a winner")
    empty = empty.plus(chain[rng.below(chain.size)])
  }

  with_gaps_at(empty, black, edit rng)
}

// A game on a board of 3 to 5 cells each way, whose edges are joined to the real ones by stones.
fn in_a_window(edit rng: random.Rng) -> Position {
  (height, width) = [(3, 4), (4, 3), (4, 4), (3, 5), (5, 3)][rng.below(5)]
  top = [0, 4, 11 - height][rng.below(3)]
  left = [0, 4, 11 - width][rng.below(3)]
  var black = Cells.empty(), window = List<Cell>()
  for cell in 0..121 {
    if not (top <= cell / 11 < top + height) {
      if left <= cell % 11 < left + width { black = black.plus(cell) }
    } else if left <= cell % 11 < left + width {
      window.push(cell)
      if rng.below(2) == 0 { black = black.plus(cell) }
    }
  }

  rng.shuffle(edit window)
  var empty = Cells.empty()
  for cell in window[..empty_count] { empty = empty.plus(cell) }
  with_gaps_at(empty, black, edit rng)
}

fn with_gaps_at(empty: Cells, black: Cells, edit rng: random.Rng) -> Position {
  white = Cells.all().difference(black)
  Position(black.difference(empty), white.difference(empty), Player.all[rng.below(2)])
}
