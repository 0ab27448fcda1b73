// Games that are won, and the solutions of those that can be.
import server/scenarios { CommandResult, run_command }
import ../main { answer, with_tool }
import ./games { finished_game, two_bridges, two_threats }

test "a finished game shows its winner and the chain" with scenarios {
  with_tool(() => {
    result = run_command("game")
    expected = """
        a b c d e f g h i j k
       1 X . . . . . . . . . o
        2 X . . . . . . . . . o
         3 X . . . . . . . . . o
          4 X . . . . . . . . . o
           5 X . . . . . . . . . o
            6 X . . . . . . . . . o
             7 X . . . . . . . . . o
              8 X . . . . . . . . . o
               9 X . . . . . . . . . o
               10 X . . . . . . . . . o
                11 X . . . . . . . . . .

      Black has won.
      Chain: a1 a2 a3 a4 a5 a6 a7 a8 a9 a10 a11

      """
    expect result == CommandResult { stdout: expected }
    expect run_command("", input: finished_game) == result
    expect run_command("-", input: finished_game) == result
  })
}

test "a finished game gets no verdict or list, and fails as a puzzle" with scenarios {
  game = "a2 a6 b2 b6 c2 c6 d2 d6 e2 e6 f2 f6 g2 g6 h2 h6 i2 i6 j2 j6 k2 k6 resign"
  expected = """
      a b c d e f g h i j k
     1 . . . . . . . . . . .
      2 x x x x x x x x x x x
       3 . . . . . . . . . . .
        4 . . . . . . . . . . .
         5 . . . . . . . . . . .
          6 O O O O O O O O O O O
           7 . . . . . . . . . . .
            8 . . . . . . . . . . .
             9 . . . . . . . . . . .
             10 . . . . . . . . . . .
              11 . . . . . . . . . . .

    White has won.
    Chain: a6 b6 c6 d6 e6 f6 g6 h6 i6 j6 k6

    """
  with_tool(() => {
    expect run_command("--puzzle --moves", input: game)
      == CommandResult { exit_code: 1, stdout: expected }
  })
}

test "a win in one move needs no replies" with scenarios {
  expected =
    "Black wins in 1 move, starting with a11.\n\nBlack a11 connects\n\nIt relies on no bridges."
  with_tool(() => {
    expect answer("", finished_game.trim_suffix("a11")) == expected
  })
}

test "a win by bridges has a reply to a stone in each carrier" with scenarios {
  expected = """
    White wins in 3 moves, starting with b7.

    White b7, then fills a7/a8 c6/c7
      if Black a7: White a8, then fills c6/c7
      if Black a8: White a7, then fills c6/c7
      if Black c6: White c7, then fills a7/a8
      if Black c7: White c6, then fills a7/a8
      if Black elsewhere: White a7, then fills c6/c7

    Bridges relied on (answer a stone in one carrier with the other):
      a7/a8 joins b7 to the left edge
      c6/c7 joins b7 to d6
    """
  with_tool(() => { expect answer("", two_bridges) == expected })
}

test "a win is only found within the depth" with scenarios {
  expected = """
    Black wins in 4 moves, starting with b11.

    Black b11
      if White e1 e2: Black f2, then fills f1/g1
      if White f1: Black d2, then fills d1/e1 e2/d3
      if White elsewhere: Black e2, then fills e1/f1

    Bridges relied on (answer a stone in one carrier with the other):
      f1/g1 joins f2 to the top edge
      d1/e1 joins d2 to the top edge
      e2/d3 joins d2 to e3
      e1/f1 joins e2 to the top edge
    """
  with_tool(() => {
    expect answer("--depth 4", two_threats) == expected
    expect answer("", two_threats) == "Black has no forced win within 3 moves."
    expect answer("-d 9", "f6 swap") == "Black has no forced win within 9 moves."
  })
}
