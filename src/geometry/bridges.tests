import random
import ./chains { winning_chain }
import ./grid { cell_at, cell_count, column_of, row_of }

fn cells(places: [(Int, Int)]) -> Cells {
  var set = Cells.empty()
  for (row, column) in places { set = set.plus(cell_at(row, column)) }
  set
}

fn mirrored(set: Cells) -> Cells {
  cells(set.list().map(cell => (column_of(cell), row_of(cell))))
}

fn all_but(set: Cells) -> Cells { Cells.all().difference(set) }

// Five stones that cross the board by four bridges, with another to each edge.
fn stepping_stones() -> Cells { cells([(1, 7), (3, 6), (5, 5), (7, 4), (9, 3)]) }

test "five stones cross the board by six bridges, for either player" {
  player = each(Player.all)
  stones = if player == :black { stepping_stones() } else { mirrored(stepping_stones()) }
  expect bridges_across(stones, all_but(stones), player, 9)?.size == 6
  expect bridges_across(stones, all_but(stones), player, 6)?.size == 6
  expect bridges_across(stones, all_but(stones), player, 5) == none
  expect bridges_across(stones, all_but(stones), player.opponent, 9) == none
}

test "a bridge stops counting when either of its carriers is taken" {
  stones = stepping_stones()
  bridges = bridges_across(stones, all_but(stones), :black, 6) else panic("found above")
  bridge = bridges[each(0..6)]
  taken = each(bridge.carriers.0, bridge.carriers.1)
  expect not bridge.is_safe(all_but(stones).minus(taken))
  expect bridges_across(stones, all_but(stones).minus(taken), :black, 9) == none
}

test "two bridges can't share a carrier" {
  // The middle stone is bridged to both lines, and (5, 5) is a carrier of both bridges.
  above = cells([(0, 5), (1, 5), (2, 5), (3, 5), (4, 5)])
  below = cells([(6, 4), (7, 4), (8, 4), (9, 4), (10, 4)])
  stones = above.union(below).union(cells([(5, 6)]))
  empty = cells([(4, 6), (5, 5), (6, 5)])
  expect may_reach(:bottom, above, stones, empty, 2)
  expect bridges_across(stones, empty, :black, 9) == none
  expect fewest_bridges_across(stones, empty, :black) == none
}

fn marked(mark: u8, board: Str) -> Cells {
  marks = board.replace("\n", "")
  var set = Cells.empty()
  for cell in 0..cell_count {
    if marks[cell] == mark { set = set.plus(cell) }
  }

  set
}

test "a chain may have any number of bridges" {
  board = """
    ..O...O....
    O..XO.X....
    OX..X..XOO.
    ..X..OXOX..
    X..XO..X.X.
    .X.O.X....X
    XO.X..X.X..
    .X..O..XOX.
    .X..X..X..X
    X.X..X.O..X
    OOO..OO.X..
    """
  expect fewest_bridges_across(marked('X', board), marked('.', board), :black)?.size == 22
}

test "the chain with the fewest bridges is chosen, wherever it lies" {
  // The search comes to the stepping stones first, but the column needs only two bridges.
  stones = stepping_stones().union(cells(List.filled_by(9, row => (row + 1, 9))))
  expect fewest_bridges_across(stones, all_but(stones), :black)?.size == 2
}

test "the bridges that are found are safe, and any way to fill them makes a chain" (
  seed: u32,
  player: Player,
) {
  var rng = random.new(seed), stones = Cells.empty(), empty = Cells.empty()
  for cell in 0..cell_count {
    match rng.below(10) {
      0..=3 => stones = stones.plus(cell)
      4..=8 => empty = empty.plus(cell)
      else => {}
    }
  }

  bridges = bridges_across(stones, empty, player, 9) else return
  expect bridges.is_empty() == (winning_chain(stones, player) is not none)
  original = stones
  for bridge in bridges {
    expect bridge.is_safe(empty) and original.has(bridge.stone)
    beside_far_end = match bridge.far_end {
      :stone(cell) => Cells.only(cell).intersection(original).neighbors()
      :edge(edge) => Cells.along(edge)
    }

    expect Cells.only(bridge.stone).neighbors().intersection(beside_far_end)
      == bridge.carrier_cells()
    empty = empty.difference(bridge.carrier_cells())
    stones = stones.plus(if rng.below(2) == 0 { bridge.carriers.0 } else { bridge.carriers.1 })
  }

  expect winning_chain(stones, player) is not none
}
