// --puzzle, --moves and --defences.
import server/scenarios { run_command }
import ../main { answer, with_tool }
import ./games { finished_game, two_bridges, two_threats }

test "a puzzle is sound only if exactly one first move wins" with scenarios {
  with_tool(() => {
    expect answer("--puzzle -d 4", two_threats)
      == "The puzzle is sound: b11 is the only first move that wins within 4 moves."
    expect answer("--puzzle", two_threats, exit_code: 1)
      == "The puzzle has no solution. Black has no forced win within 3 moves."
    expect answer("--puzzle", two_bridges, exit_code: 1)
      == "The puzzle has more than one solution. "
        + "White has 2 winning moves within 3 moves:\n  in 3 moves: b7 c7"
    expect answer("--puzzle -d 2", "{finished_game.trim_suffix("a11")} k11 b10")
      == "The puzzle is sound: a11 is the only first move that wins within 2 moves.\n"
        + "It needs only 1 move."
    expect run_command("--puzzle game").exit_code == 1
  })
}

test "the winning moves are listed by how long they take" with scenarios {
  with_tool(() => {
    expect answer("--moves -d 4", two_bridges)
      == "White has 7 winning moves within 4 moves:\n"
        + "  in 3 moves: b7 c7\n  in 4 moves: a5 b5 c6 a7 b8"
    expect answer("--moves -d 2", two_bridges) == "White has no forced win within 2 moves."
  })
}

test "if the side to move wins, the defences are to each quickest first move" with scenarios {
  expected = """
    White wins in 3 moves, starting with b7.
    Whatever Black plays, White then needs 2 moves.

    White wins in 3 moves, starting with c7.
    Whatever Black plays, White then needs 2 moves.
    """
  with_tool(() => {
    expect answer("--defences -d 4", two_bridges) == expected
    expect answer("--defences", finished_game.trim_suffix("a11"))
      == "Black wins in 1 move, starting with a11."
  })
}

test "otherwise the defences are those of the side to move" with scenarios {
  with_tool(() => {
    expect answer("--defences", "{two_threats}\nb11")
      == "White holds out longest by: f1\nBlack then needs 3 moves."
    expect answer("--defences -d 4", "{two_threats}\na1")
      == "White stops Black from winning within 4 moves by: d1 e1 f1 g1 d2 e2 f2 d3 b11"
    expect answer("--defences", "f6")
      == "Whatever White plays, Black has no forced win within 3 moves."
  })
}

test "a verdict, the winning moves and the defences are printed in that order" with scenarios {
  game = "i3 h5 k4 i4 g5 e8 g6 g7 f7 j4 f8 e9 f9 h4 g4 j10 h3 k9 e10 d11 e11 k1 b5 j1 h1 h2 k2 a3 "
    + "i2 i1 g2 g3 f3 f4 e5 e4 e3 d4 c5 c4 c3 c10 b4 d5 c6 d3 c2 b1 d6 c1"
  expected = """
    The puzzle has more than one solution. Black has 2 winning moves within 3 moves:
      in 3 moves: d1 f5

    Black has 2 winning moves within 3 moves:
      in 3 moves: d1 f5

    Black wins in 3 moves, starting with d1.
    White holds out longest by: f5
    Black then needs 2 moves.

    Black wins in 3 moves, starting with f5.
    White holds out longest by: d1
    Black then needs 2 moves.
    """
  with_tool(() => {
    expect answer("--defences --moves --puzzle", game, exit_code: 1) == expected
  })
}
