// The line that says who is joined by bridges.
import server/scenarios { run_command }
import ../main { answer, with_tool }

const bridged_game = "f6 a1 g4 a2 h2 a3 e8 a4 d10 a5"

const bridged_line =
  "Black is joined by bridges, and wins within 6 moves: h1/i1 g3/h3 f5/g5 e7/f7 d9/e9 c11/d11\n"

// The bridges from f5 to g6 and from g6 to e7 both need f6, so White breaks the chain there.
const shared_carrier = """
  . . . . . X . . . . .
   . . . . . X . . . . .
    . . . . . X . . . . .
     . . . . . X . . . . .
      . . . . . X . . . . .
       . . . . O . X . . . .
        . . . . X . . . . . .
         . . . . X . . . . . .
          . . . . X . . . . . .
           . . . . X . . . . . .
            . . . . X . . . . . .
  """

test "a player is joined by bridges while every carrier is empty" with scenarios {
  no_win = "Black has no forced win within 3 moves."
  with_tool(() => {
    expect answer("", bridged_game) == bridged_line + no_win
    expect answer("", bridged_game.replace("a5", "g5")) == no_win
  })
}

test "the line is the same at every depth, with every option and on either turn" with scenarios {
  options = each("", "--moves", "--defences", "--review", "--before 10", "--before 11")
  with_tool(() => {
    for depth in [1, 3, 6] {
      expect answer("-d {depth} {options}", "{bridged_game} resign").starts_with(bridged_line)
    }

    expect answer("--before 9 -d 3", bridged_game) == "Black has no forced win within 3 moves."
  })
}

test "White's bridges are listed from the left, even after a resignation" with scenarios {
  game = "e11 b11 c1 f4 b3 a10 i7 b6 d10 f8 i5 j11 g2 f5 h8 i4 d5 e7 b5 j3 j8 h3 i1 c8 k4 a1 c9 c7 "
    + "resign"
  expected = """
    White is joined by bridges, and wins within 7 moves: a6/a7 c6/b7 d7/d8 e6/f6 g3/g4 i3/h4 k2/k3
    Black has no forced win within 2 moves.
    """
  with_tool(() => { expect answer("--moves -d 2", game) == expected })
}

test "of two chains, the one with fewer bridges is shown" with scenarios {
  two_chains = """
    O . . . . . . . . . X
     . . . . . X . . . . X
      . O O . . . . O . . .
       . . . . X . . . . X .
        . . . . . . O . . X .
         O . . X . . O . . X .
          . . . . . . . . . . .
           . . X . . O . . X . O
            . . . . . . . . . . .
             . X . . O . . X . . O
              . . . . . . . . . . .
    White to move
    """
  expected = """
    Black is joined by bridges, and wins within 4 moves: j3/k3 i7/j7 h9/i9 g11/h11
    White has no forced win within 3 moves.
    """
  with_tool(() => { expect answer("", two_chains) == expected })
}

test "bridges between the opponent's edges don't join a player" with scenarios {
  with_tool(() => {
    expect answer("", "j4 a1 h5 b1 f6 c1 d7 d11 b8 e11")
      == "Black has no forced win within 3 moves."
  })
}

test "bridges that share a carrier don't join a player" with scenarios {
  with_tool(() => {
    expect answer("--defences -d 2", "{shared_carrier}\nWhite to move")
      == "White stops Black from winning within 2 moves by: f6"
    expect answer("--moves -d 1", "{shared_carrier}\nBlack to move")
      == "Black has 1 winning move within 1 move:\n  in 1 move: f6"

    // With h7 and g9, there's a longer way around.
    expect answer("-d 1", "{shared_carrier}\nBlack to move\nh7 a1 g9")
      == "Black is joined by bridges, and wins within 4 moves: g5/f6 h6/g7 g8/h8 f9/f10\n"
        + "White has no forced win within 1 move."
  })
}

test "nobody is said to be joined once the game is won" with scenarios {
  won_game = """
    O . . . . . . . . . X
     . . . . . X . . . . X
      . O . . . . . O . . X
       . . . . X . . . . . X
        . . . . . . . . . . X
         . . . X . . O . . . X
          . . . . . . . . . . X
           . . X . . O . . . . X
            . . . . . . . . . . X
             . X . . . . . . . . X
              . . . . . . . . . . X
    White to move
    """
  with_tool(() => {
    (_, below) = run_command("", input: won_game).stdout.cut_text("\n\n")
    expect below == "Black has won.\nChain: k1 k2 k3 k4 k5 k6 k7 k8 k9 k10 k11\n"
  })
}

test "one bridge takes 1 move, and doesn't change a puzzle's verdict" with scenarios {
  game = "f10 f6 j2 j3 h5 h4 f4 f5 e5 d7 e6 e7 c7 c8 i4 i3 a9 b10 c9 b9 g4 g5 k2 k3 a1 a10"
  expected = """
    White is joined by bridges, and wins within 1 move: a10/a11
    The puzzle has more than one solution. White has 2 winning moves within 1 move:
      in 1 move: a10 a11
    """
  with_tool(() => {
    expect answer("--before 26 --puzzle -d 1", game, exit_code: 1) == expected
  })
}

test "a review goes by the depth, even if a player is joined" with scenarios {
  game = "j3 c1 h6 i8 f8 f11 g5 e4 f4 i4 e10 j2 i2 h3 f3 g2 e2 g1 h7 resign"
  expected = """
    Black is joined by bridges, and wins within 7 moves: e1/f1 f2/e3 g4/f5 h5/g6 g7/g8 e9/f9 d11/e11
    No mistakes, looking 3 moves ahead.
    The game is undecided at that depth.
    """
  with_tool(() => { expect answer("--review -d 3", game) == expected })
}
