// Reviewing a game with --review.
import notation/writing { diagram_with }
import server/scenarios { CommandResult, run_command }
import ../main { answer, refusal, with_tool }
import ./games { resigned_game, swapped_game, two_bridges }

// White wins in 3.
const adjourned_game = """
    a b c d e f g h i j k
   1 . . . . . X . . . . .
    2 X . . . X O . . . . .
     3 . X . . . . . . . . O
      4 . . . . . . . . . . .
       5 . . . . . X . . . . .
        6 . . . . . . . . . . .
         7 . . . . . . . . . . .
          8 X . . . . X . . . . .
           9 X . . . . . . X . . .
           10 . X X O X O O O . . .
            11 O O O O O . . . . . .
  White to move
  """

test "a review follows the final position, and lists the mistakes of a finished game"
    with scenarios {
  expected = """
      a b c d e f g h i j k
     1 . . . . . . . . . o X
      2 . . . . . . . . . X .
       3 . . . . . . . . . X .
        4 . . . . . . . . . X .
         5 o . . . . . o . . X .
          6 . o . . . . . . o X .
           7 . . . . . . . o . X .
            8 o . . . x . o . o X o
             9 . . . . x . . . o X x
             10 . . . . . . . . o X o
              11 . . . . . . . . o X .

    Black has won.
    Chain: k1 j2 j3 j4 j5 j6 j7 j8 j9 j10 j11
    Mistakes, looking 3 moves ahead:
      22. White i10 (loses in 2), best: i11 (loses in 3)
      23. Black k9 (undecided), best: j10 (wins in 2)
      24. White k10 (loses in 2), best: j11 (undecided)
      27. Black e9 (wins in 2), best: i11 j11 (wins in 1)
    Black has a forced win from move 24 on.

    """
  with_tool(() => {
    expect run_command("--review --depth 3", input: swapped_game)
      == CommandResult { stdout: expected }

    // There's nothing left to give up by then.
    expect run_command("--review --depth 3", input: "{swapped_game} resign").stdout == expected
  })
}

test "a review looks 7 moves ahead by default, and counts moves one at a time" with scenarios {
  expected = """
      a b c d e f g h i j k
     1 . . . . . . . . . . .
      2 . . . . . . . . . X .
       3 . . . . . . . O . X .
        4 . . . . . X . . . O .
         5 . . . . . X O O O X .
          6 . . . X O O . . X O .
           7 . X O O . . . . . . .
            8 . O X X . . . . . . .
             9 . . . . . . . . . . .
             10 . . . X . . . . . . .
              11 . . . . . . . . . . .
    Black to move

    Nobody has won yet.
    White is joined by bridges, and wins within 2 moves: a8/a9 k3/k4
    Mistakes, looking 7 moves ahead:
      17. Black c8 (loses in 6), best: k3 k4 f5 f6 b8 (undecided)
      19. Black b7 (loses in 4), best: k3 k4 f5 f6 a8 (loses in 5)
    White has a forced win from move 17 on.

    """
  with_tool(() => {
    expect run_command("--review", input: resigned_game) == CommandResult { stdout: expected }
  })
}

test "a review after a diagram begins at 1, and it's a mistake to resign a won game"
    with scenarios {
  expected = """
    Mistakes, looking 4 moves ahead:
      1. White i9 (wins in 4), best: j9 (wins in 3)
      2. Black j9 (loses in 2), best: k8 (loses in 3)
      3. White h5 (undecided), best: j8 (wins in 2)
      6. Black i4 (loses in 2), best: i8 (undecided)
      7. White resigns, best: i8 (wins in 2)
    White has a forced win from move 6 on.
    """
  moves = "24. i9 25. j9 26. h5 27. j8 28. j7 29. i4 30. resign"
  with_tool(() => {
    expect answer("--review -d 4", "{adjourned_game}\n{moves}") == expected
  })
}

test "a review may find no mistakes" with scenarios {
  with_tool(() => {
    expect answer("--review -d 1", "c2 {each("swap", "swap-sides")} f6 resign")
      == "No mistakes, looking 1 move ahead.\nThe game is undecided at that depth."
    expect answer("--review", "{adjourned_game}\nj9")
      == "White is joined by bridges, and wins within 2 moves: i9/i10 k8/k9\n"
        + "No mistakes, looking 7 moves ahead.\nWhite has a forced win from move 1 on."
  })
}

test "a win that's thrown away by the last stone leaves the game undecided" with scenarios {
  expected = """
    Mistakes, looking 3 moves ahead:
      1. White a1 (undecided), best: b7 c7 (wins in 3)
    The game is undecided at that depth.
    """
  with_tool(() => {
    expect answer("--review -d 3", "{two_bridges}\na1") == expected
  })
}

test "a review needs a stone that's played" with scenarios {
  one_stone = diagram_with(["X.........."])
  record = each(adjourned_game, "{adjourned_game}\nresign", "resign", "{one_stone}swap")
  with_tool(() => {
    expect run_command("--review", input: record)
      == refusal("there's nothing to review, since no stone is played")
  })
}

test "a review can't be combined with another question" with scenarios {
  other = each("--before 1", "--puzzle", "--moves", "--defences")
  with_tool(() => {
    expect run_command("--review {other} game") == refusal(
      "--review can't be used with --before, --puzzle, --moves or --defences (see --help)"
    )
  })
}
