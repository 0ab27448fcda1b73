import random
import geometry/grid { Cell, cell_at, cell_count }
import ./model { Model, small_position }

// Black has h2, g4, f6, e8 and d10, and White has these stones.
fn stepping_stones(white: Cells = Cells.empty()) -> Position {
  Position(Cells.of(List.filled_by(5, i => cell_at(1 + 2 * i, 7 - i))), white, :black)
}

fn six_bridges() -> List<Bridge> {
  find_join(stepping_stones())?.bridges else panic("the stepping stones are joined")
}

fn is_accepted(bridges: List<Bridge>, white: Cells = Cells.empty()) -> Bool {
  Join.checked(stepping_stones(white), :black, bridges) is not none
}

test "a chain is refused if a bridge is missing, repeated or out of order" {
  at = each(0..6)
  expect is_accepted(six_bridges())
  var missing = six_bridges(), repeated = six_bridges(), swapped = six_bridges()
  missing.remove(at)
  repeated.insert(at, six_bridges()[at])
  swapped.swap(at, (at + 1) % 6)
  expect not is_accepted(missing) and not is_accepted(repeated) and not is_accepted(swapped)
}

test "a chain is refused if a carrier is taken, or isn't between its bridge's ends" {
  at = each(0..6)
  var bridges = six_bridges()
  (first, second) = bridges[at].carriers
  expect not is_accepted(bridges, white: Cells.only(each(first, second)))
  bridges[at].carriers = (0, second)
  expect not is_accepted(bridges)
}

test "a chain is refused for the other player" {
  expect Join.checked(stepping_stones(), :white, six_bridges()) is none
}

test "every chain that's found passes the check" (seed: u32, player: Player) {
  // Every third cell is a bridge away from six others, so these boards have long chains.
  var rng = random.new(seed), own = Cells.empty(), theirs = Cells.empty()
  for cell in 0..cell_count {
    is_favored = (cell / 11 + 2 * (cell % 11)) % 3 == 0
    if rng.below(20) < (if is_favored { 16 } else { 1 }) {
      own = own.plus(cell)
    } else if rng.below(10) == 0 {
      theirs = theirs.plus(cell)
    }
  }

  position = if player == :black {
    Position(own, theirs, :black)
  } else {
    Position(theirs, own, :black)
  }

  bridges = fewest_bridges_across(own, position.empty_cells(), player) else return
  expect Join.checked(position, player, bridges) is not none
}

test "a player who is joined wins in time against the model, whoever is to move" (seed: u32) {
  position = small_position(seed)
  join = find_join(position) else return
  var model = Model(position, join.player)
  for to_move in Player.all { expect model.moves_to_win(to_move) <= join.bridges.size }
}
