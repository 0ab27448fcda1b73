// These tests run the real main on a simulated machine.
import notation/writing { diagram_with }
import server/scenarios { CommandResult, run_command, start_command }
import ./end_to_end/games { finished_game, resigned_game, swapped_game, two_bridges, two_threats }

pub fn with_tool(scene: fn()) {
  scenarios.run(main, autostart: false, files: [("game", finished_game)], scene)
}

// Runs the tool on an unfinished game, and returns what it says below the board.
pub fn answer(arguments: Str, input: Str, exit_code: u8 = 0) -> Text {
  result = run_command(arguments, input: input)
  expect (result.exit_code, result.stderr) == (exit_code, "")
  (_, below) = result.stdout.cut_text("Nobody has won yet.\n")
  below?.trim_suffix("\n") else panic("the game should be unfinished")
}

pub fn refusal(message: Str) -> CommandResult {
  CommandResult { exit_code: 2, stderr: "hex: {message}\n" }
}

test "a finished game shows its winner and the chain" with scenarios {
  with_tool(() => {
    result = run_command("game")
    expected = """
        a b c d e f g h i j k
       1 X . . . . . . . . . o
        2 X . . . . . . . . . o
         3 X . . . . . . . . . o
          4 X . . . . . . . . . o
           5 X . . . . . . . . . o
            6 X . . . . . . . . . o
             7 X . . . . . . . . . o
              8 X . . . . . . . . . o
               9 X . . . . . . . . . o
               10 X . . . . . . . . . o
                11 X . . . . . . . . . .

      Black has won.
      Chain: a1 a2 a3 a4 a5 a6 a7 a8 a9 a10 a11

      """
    expect result == CommandResult { stdout: expected }
    expect run_command("", input: finished_game) == result
    expect run_command("-", input: finished_game) == result
  })
}

test "a finished game gets no verdict or list, and fails as a puzzle" with scenarios {
  game = "a2 a6 b2 b6 c2 c6 d2 d6 e2 e6 f2 f6 g2 g6 h2 h6 i2 i6 j2 j6 k2 k6 resign"
  expected = """
      a b c d e f g h i j k
     1 . . . . . . . . . . .
      2 x x x x x x x x x x x
       3 . . . . . . . . . . .
        4 . . . . . . . . . . .
         5 . . . . . . . . . . .
          6 O O O O O O O O O O O
           7 . . . . . . . . . . .
            8 . . . . . . . . . . .
             9 . . . . . . . . . . .
             10 . . . . . . . . . . .
              11 . . . . . . . . . . .

    White has won.
    Chain: a6 b6 c6 d6 e6 f6 g6 h6 i6 j6 k6

    """
  with_tool(() => {
    expect run_command("--puzzle --moves", input: game)
      == CommandResult { exit_code: 1, stdout: expected }
  })
}

test "a win by bridges has a reply to a stone in each carrier" with scenarios {
  expected = """
    White wins in 3 moves, starting with b7.

    White b7, then fills a7/a8 c6/c7
      if Black a7: White a8, then fills c6/c7
      if Black a8: White a7, then fills c6/c7
      if Black c6: White c7, then fills a7/a8
      if Black c7: White c6, then fills a7/a8
      if Black elsewhere: White a7, then fills c6/c7

    Bridges relied on (answer a stone in one carrier with the other):
      a7/a8 joins b7 to the left edge
      c6/c7 joins b7 to d6
    """
  with_tool(() => { expect answer("", two_bridges) == expected })
}

test "a win is only found within the depth" with scenarios {
  expected = """
    Black wins in 4 moves, starting with b11.

    Black b11
      if White e1 e2: Black f2, then fills f1/g1
      if White f1: Black d2, then fills d1/e1 e2/d3
      if White elsewhere: Black e2, then fills e1/f1

    Bridges relied on (answer a stone in one carrier with the other):
      f1/g1 joins f2 to the top edge
      d1/e1 joins d2 to the top edge
      e2/d3 joins d2 to e3
      e1/f1 joins e2 to the top edge
    """
  with_tool(() => {
    expect answer("--depth 4", two_threats) == expected
    expect answer("", two_threats) == "Black has no forced win within 3 moves."
    expect answer("-d 9", "f6 swap") == "Black has no forced win within 9 moves."
  })
}

test "a win in one move needs no replies" with scenarios {
  expected =
    "Black wins in 1 move, starting with a11.\n\nBlack a11 connects\n\nIt relies on no bridges."
  with_tool(() => {
    expect answer("", finished_game.trim_suffix("a11")) == expected
  })
}

test "a puzzle is sound only if exactly one first move wins" with scenarios {
  with_tool(() => {
    expect answer("--puzzle -d 4", two_threats)
      == "The puzzle is sound: b11 is the only first move that wins within 4 moves."
    expect answer("--puzzle", two_threats, exit_code: 1)
      == "The puzzle has no solution. Black has no forced win within 3 moves."
    expect answer("--puzzle", two_bridges, exit_code: 1)
      == "The puzzle has more than one solution. "
        + "White has 2 winning moves within 3 moves:\n  in 3 moves: b7 c7"
    expect answer("--puzzle -d 2", "{finished_game.trim_suffix("a11")} k11 b10")
      == "The puzzle is sound: a11 is the only first move that wins within 2 moves.\n"
        + "It needs only 1 move."
    expect run_command("--puzzle game").exit_code == 1
  })
}

test "the winning moves are listed by how long they take" with scenarios {
  with_tool(() => {
    expect answer("--moves -d 4", two_bridges)
      == "White has 7 winning moves within 4 moves:\n"
        + "  in 3 moves: b7 c7\n  in 4 moves: a5 b5 c6 a7 b8"
    expect answer("--moves -d 2", two_bridges) == "White has no forced win within 2 moves."
  })
}

test "if the side to move wins, the defences are to each quickest first move" with scenarios {
  expected = """
    White wins in 3 moves, starting with b7.
    Whatever Black plays, White then needs 2 moves.

    White wins in 3 moves, starting with c7.
    Whatever Black plays, White then needs 2 moves.
    """
  with_tool(() => {
    expect answer("--defences -d 4", two_bridges) == expected
    expect answer("--defences", finished_game.trim_suffix("a11"))
      == "Black wins in 1 move, starting with a11."
  })
}

test "otherwise the defences are those of the side to move" with scenarios {
  with_tool(() => {
    expect answer("--defences", "{two_threats}\nb11")
      == "White holds out longest by: f1\nBlack then needs 3 moves."
    expect answer("--defences -d 4", "{two_threats}\na1")
      == "White stops Black from winning within 4 moves by: d1 e1 f1 g1 d2 e2 f2 d3 b11"
    expect answer("--defences", "f6")
      == "Whatever White plays, Black has no forced win within 3 moves."
  })
}

test "a verdict, the winning moves and the defences are printed in that order" with scenarios {
  game = "i3 h5 k4 i4 g5 e8 g6 g7 f7 j4 f8 e9 f9 h4 g4 j10 h3 k9 e10 d11 e11 k1 b5 j1 h1 h2 k2 a3 "
    + "i2 i1 g2 g3 f3 f4 e5 e4 e3 d4 c5 c4 c3 c10 b4 d5 c6 d3 c2 b1 d6 c1"
  expected = """
    The puzzle has more than one solution. Black has 2 winning moves within 3 moves:
      in 3 moves: d1 f5

    Black has 2 winning moves within 3 moves:
      in 3 moves: d1 f5

    Black wins in 3 moves, starting with d1.
    White holds out longest by: f5
    Black then needs 2 moves.

    Black wins in 3 moves, starting with f5.
    White holds out longest by: d1
    Black then needs 2 moves.
    """
  with_tool(() => {
    expect answer("--defences --moves --puzzle", game, exit_code: 1) == expected
  })
}

test "input that can't be read ends with a message and 2" with scenarios {
  with_tool(() => {
    expect run_command("x")
      == CommandResult { exit_code: 2, stderr: "hex: \"x\": no such file or folder\n" }
    expect run_command("", input: "f6\nf6")
      == CommandResult { exit_code: 2, stderr: "hex: line 2: f6 already has a stone\n" }
    expect run_command("game --depth {each(0, 10)}") == CommandResult {
      exit_code: 2,
      stderr: "hex: --depth: has to be from 1 to 9 (see --help)\n",
    }
  })
}

test "a reader that goes away ends the tool with 141" with scenarios {
  with_tool(() => {
    process = start_command("game")
    process.close_output()
    expect process.wait_for_exit(1m) == 141
  })
}

test "--before goes back to a move, and looks 7 moves ahead by default" with scenarios {
  with_tool(() => {
    expect answer("--before 19 --defences", resigned_game)
      == "Black holds out longest by: k3 k4 f5 f6 a8\nWhite then needs 5 moves."
    expect answer("--before 23 --puzzle -d 2", swapped_game)
      == "The puzzle is sound: j10 is the only first move that wins within 2 moves."
    expect answer("--before 1", "f6") == "Black has no forced win within 7 moves."
  })
}

test "--before answers as if that position had been pasted alone" with scenarios {
  moves = "{swapped_game} resign".words().map(word => "{word}")
  options = each("", "--puzzle", "--moves --defences")
  with_tool(() => {
    for played in 1..moves.size {
      expect run_command("-d 3 {options} --before {played + 1}", input: moves.join(" "))
        == run_command("-d 3 {options}", input: moves[..played].join(" "))
    }

    expect run_command("-d 3 {options} --before 1", input: swapped_game)
      == run_command("-d 3 {options}", input: diagram_with([]))
  })
}

test "the first move after a diagram is move 1" with scenarios {
  with_tool(() => {
    expect answer("--before 1 -d 3", "{two_bridges}\n24. b7 25. a7") == answer("", two_bridges)
  })
}

test "--before needs one of the record's moves, and a record that's legal throughout"
    with scenarios {
  counting = "moves are counted one at a time from 1"
  with_tool(() => {
    for number in [-1, 0, 24] {
      expect run_command("--before {number}", input: resigned_game)
        == refusal("there's no move {number}: {counting}, and the record has 23")
    }

    expect run_command("--before 1", input: two_bridges)
      == refusal("there's no move 1: {counting}, and the record has 0")
    expect run_command("--before 2", input: "f6 e7 g5 e7")
      == refusal("line 1: e7 already has a stone")
    expect run_command("--before f6 game") == refusal("--before has to be an integer (see --help)")
  })
}

test "a review follows the final position, and lists the mistakes of a finished game"
    with scenarios {
  expected = """
      a b c d e f g h i j k
     1 . . . . . . . . . o X
      2 . . . . . . . . . X .
       3 . . . . . . . . . X .
        4 . . . . . . . . . X .
         5 o . . . . . o . . X .
          6 . o . . . . . . o X .
           7 . . . . . . . o . X .
            8 o . . . x . o . o X o
             9 . . . . x . . . o X x
             10 . . . . . . . . o X o
              11 . . . . . . . . o X .

    Black has won.
    Chain: k1 j2 j3 j4 j5 j6 j7 j8 j9 j10 j11
    Mistakes, looking 3 moves ahead:
      22. White i10 (loses in 2), best: i11 (loses in 3)
      23. Black k9 (undecided), best: j10 (wins in 2)
      24. White k10 (loses in 2), best: j11 (undecided)
      27. Black e9 (wins in 2), best: i11 j11 (wins in 1)
    Black has a forced win from move 24 on.

    """
  with_tool(() => {
    expect run_command("--review --depth 3", input: swapped_game)
      == CommandResult { stdout: expected }

    // There's nothing left to give up by then.
    expect run_command("--review --depth 3", input: "{swapped_game} resign").stdout == expected
  })
}

test "a review looks 7 moves ahead by default, and counts moves one at a time" with scenarios {
  expected = """
      a b c d e f g h i j k
     1 . . . . . . . . . . .
      2 . . . . . . . . . X .
       3 . . . . . . . O . X .
        4 . . . . . X . . . O .
         5 . . . . . X O O O X .
          6 . . . X O O . . X O .
           7 . X O O . . . . . . .
            8 . O X X . . . . . . .
             9 . . . . . . . . . . .
             10 . . . X . . . . . . .
              11 . . . . . . . . . . .
    Black to move

    Nobody has won yet.
    White is joined by bridges, and wins within 2 moves: a8/a9 k3/k4
    Mistakes, looking 7 moves ahead:
      17. Black c8 (loses in 6), best: k3 k4 f5 f6 b8 (undecided)
      19. Black b7 (loses in 4), best: k3 k4 f5 f6 a8 (loses in 5)
    White has a forced win from move 17 on.

    """
  with_tool(() => {
    expect run_command("--review", input: resigned_game) == CommandResult { stdout: expected }
  })
}

// White wins in 3.
const adjourned_game = """
    a b c d e f g h i j k
   1 . . . . . X . . . . .
    2 X . . . X O . . . . .
     3 . X . . . . . . . . O
      4 . . . . . . . . . . .
       5 . . . . . X . . . . .
        6 . . . . . . . . . . .
         7 . . . . . . . . . . .
          8 X . . . . X . . . . .
           9 X . . . . . . X . . .
           10 . X X O X O O O . . .
            11 O O O O O . . . . . .
  White to move
  """

test "a review after a diagram begins at 1, and it's a mistake to resign a won game"
    with scenarios {
  expected = """
    Mistakes, looking 4 moves ahead:
      1. White i9 (wins in 4), best: j9 (wins in 3)
      2. Black j9 (loses in 2), best: k8 (loses in 3)
      3. White h5 (undecided), best: j8 (wins in 2)
      6. Black i4 (loses in 2), best: i8 (undecided)
      7. White resigns, best: i8 (wins in 2)
    White has a forced win from move 6 on.
    """
  moves = "24. i9 25. j9 26. h5 27. j8 28. j7 29. i4 30. resign"
  with_tool(() => {
    expect answer("--review -d 4", "{adjourned_game}\n{moves}") == expected
  })
}

test "a review may find no mistakes" with scenarios {
  with_tool(() => {
    expect answer("--review -d 1", "c2 {each("swap", "swap-sides")} f6 resign")
      == "No mistakes, looking 1 move ahead.\nThe game is undecided at that depth."
    expect answer("--review", "{adjourned_game}\nj9")
      == "White is joined by bridges, and wins within 2 moves: i9/i10 k8/k9\n"
        + "No mistakes, looking 7 moves ahead.\nWhite has a forced win from move 1 on."
  })
}

test "a win that's thrown away by the last stone leaves the game undecided" with scenarios {
  expected = """
    Mistakes, looking 3 moves ahead:
      1. White a1 (undecided), best: b7 c7 (wins in 3)
    The game is undecided at that depth.
    """
  with_tool(() => {
    expect answer("--review -d 3", "{two_bridges}\na1") == expected
  })
}

test "a review needs a stone that's played" with scenarios {
  one_stone = diagram_with(["X.........."])
  record = each(adjourned_game, "{adjourned_game}\nresign", "resign", "{one_stone}swap")
  with_tool(() => {
    expect run_command("--review", input: record)
      == refusal("there's nothing to review, since no stone is played")
  })
}

test "a review can't be combined with another question" with scenarios {
  other = each("--before 1", "--puzzle", "--moves", "--defences")
  with_tool(() => {
    expect run_command("--review {other} game") == refusal(
      "--review can't be used with --before, --puzzle, --moves or --defences (see --help)"
    )
  })
}

const bridged_game = "f6 a1 g4 a2 h2 a3 e8 a4 d10 a5"

const bridged_line =
  "Black is joined by bridges, and wins within 6 moves: h1/i1 g3/h3 f5/g5 e7/f7 d9/e9 c11/d11\n"

test "a player is joined by bridges while every carrier is empty" with scenarios {
  no_win = "Black has no forced win within 3 moves."
  with_tool(() => {
    expect answer("", bridged_game) == bridged_line + no_win
    expect answer("", bridged_game.replace("a5", "g5")) == no_win
  })
}

test "the line is the same at every depth, with every option and on either turn" with scenarios {
  options = each("", "--moves", "--defences", "--review", "--before 10", "--before 11")
  with_tool(() => {
    for depth in [1, 3, 6] {
      expect answer("-d {depth} {options}", "{bridged_game} resign").starts_with(bridged_line)
    }

    expect answer("--before 9 -d 3", bridged_game) == "Black has no forced win within 3 moves."
  })
}

test "White's bridges are listed from the left, even after a resignation" with scenarios {
  game = "e11 b11 c1 f4 b3 a10 i7 b6 d10 f8 i5 j11 g2 f5 h8 i4 d5 e7 b5 j3 j8 h3 i1 c8 k4 a1 c9 c7 "
    + "resign"
  expected = """
    White is joined by bridges, and wins within 7 moves: a6/a7 c6/b7 d7/d8 e6/f6 g3/g4 i3/h4 k2/k3
    Black has no forced win within 2 moves.
    """
  with_tool(() => { expect answer("--moves -d 2", game) == expected })
}

test "one bridge takes 1 move, and doesn't change a puzzle's verdict" with scenarios {
  game = "f10 f6 j2 j3 h5 h4 f4 f5 e5 d7 e6 e7 c7 c8 i4 i3 a9 b10 c9 b9 g4 g5 k2 k3 a1 a10"
  expected = """
    White is joined by bridges, and wins within 1 move: a10/a11
    The puzzle has more than one solution. White has 2 winning moves within 1 move:
      in 1 move: a10 a11
    """
  with_tool(() => {
    expect answer("--before 26 --puzzle -d 1", game, exit_code: 1) == expected
  })
}

test "a review goes by the depth, even if a player is joined" with scenarios {
  game = "j3 c1 h6 i8 f8 f11 g5 e4 f4 i4 e10 j2 i2 h3 f3 g2 e2 g1 h7 resign"
  expected = """
    Black is joined by bridges, and wins within 7 moves: e1/f1 f2/e3 g4/f5 h5/g6 g7/g8 e9/f9 d11/e11
    No mistakes, looking 3 moves ahead.
    The game is undecided at that depth.
    """
  with_tool(() => { expect answer("--review -d 3", game) == expected })
}

test "of two chains, the one with fewer bridges is shown" with scenarios {
  two_chains = """
    O . . . . . . . . . X
     . . . . . X . . . . X
      . O O . . . . O . . .
       . . . . X . . . . X .
        . . . . . . O . . X .
         O . . X . . O . . X .
          . . . . . . . . . . .
           . . X . . O . . X . O
            . . . . . . . . . . .
             . X . . O . . X . . O
              . . . . . . . . . . .
    White to move
    """
  expected = """
    Black is joined by bridges, and wins within 4 moves: j3/k3 i7/j7 h9/i9 g11/h11
    White has no forced win within 3 moves.
    """
  with_tool(() => { expect answer("", two_chains) == expected })
}

test "bridges between the opponent's edges don't join a player" with scenarios {
  with_tool(() => {
    expect answer("", "j4 a1 h5 b1 f6 c1 d7 d11 b8 e11")
      == "Black has no forced win within 3 moves."
  })
}

test "nobody is said to be joined once the game is won" with scenarios {
  won_game = """
    O . . . . . . . . . X
     . . . . . X . . . . X
      . O . . . . . O . . X
       . . . . X . . . . . X
        . . . . . . . . . . X
         . . . X . . O . . . X
          . . . . . . . . . . X
           . . X . . O . . . . X
            . . . . . . . . . . X
             . X . . . . . . . . X
              . . . . . . . . . . X
    White to move
    """
  with_tool(() => {
    (_, below) = run_command("", input: won_game).stdout.cut_text("\n\n")
    expect below == "Black has won.\nChain: k1 k2 k3 k4 k5 k6 k7 k8 k9 k10 k11\n"
  })
}

// The bridges from f5 to g6 and from g6 to e7 both need f6, so White breaks the chain there.
const shared_carrier = """
  . . . . . X . . . . .
   . . . . . X . . . . .
    . . . . . X . . . . .
     . . . . . X . . . . .
      . . . . . X . . . . .
       . . . . O . X . . . .
        . . . . X . . . . . .
         . . . . X . . . . . .
          . . . . X . . . . . .
           . . . . X . . . . . .
            . . . . X . . . . . .
  """

test "bridges that share a carrier don't join a player" with scenarios {
  with_tool(() => {
    expect answer("--defences -d 2", "{shared_carrier}\nWhite to move")
      == "White stops Black from winning within 2 moves by: f6"
    expect answer("--moves -d 1", "{shared_carrier}\nBlack to move")
      == "Black has 1 winning move within 1 move:\n  in 1 move: f6"

    // With h7 and g9, there's a longer way around.
    expect answer("-d 1", "{shared_carrier}\nBlack to move\nh7 a1 g9")
      == "Black is joined by bridges, and wins within 4 moves: g5/f6 h6/g7 g8/h8 f9/f10\n"
        + "White has no forced win within 1 move."
  })
}

test "a short row is blamed on its own line, though its last stone touches its number"
    with scenarios {
  var rows = List.filled_by(11, at => "{at + 1}...........{at + 1}")
  rows[1] = "2.........B2"
  with_tool(() => {
    expect run_command("", input: rows.join("\n"))
      == refusal("line 2: a row needs 11 cells, but this one has 10")
  })
}

test "a diagram that leans the other way is refused" with scenarios {
  // This looks like a solid chain, but none of its stones would touch.
  diagram = """
              X . . . . . . . . . .
             . X . . . . . . . . .
            . . X . . . . . . . .
           . . . X . . . . . . .
          . . . . X . . . . . .
         . . . . . X . . . . .
        . . . . . . X . . . .
       . . . . . . . X . . .
      . . . . . . . . X . .
     . . . . . . . . . X .
    . . . . . . . . . . X
    """
  with_tool(() => {
    expect run_command("", input: diagram) == refusal(
      "line 2: the diagram leans the wrong way: b1 has to touch a2, so lower rows go to the right"
    )
  })
}

test "a diagram whose rows zigzag is read as usual" with scenarios {
  diagram = """
     . . . . . . . . . . .
    . . . . . . . . . . .
     . . . . . . . . . . .
    . . . . . . X . . . .
     . . . . . . . . . . .
    . . . . . X . . . . .
     . . . . O . . . . . .
    . . O . . . . . . . .
     . . . . . . . . . . .
    . . . . . . . . . . .
     . . . . . . . . . . .
    """
  with_tool(() => {
    expect run_command("", input: diagram) == run_command("", input: "g4 e7 f6 c8")
  })
}

test "after a diagram with White to move, the first pair may have only White's move"
    with scenarios {
  diagram = diagram_with(["...........", "..X........"]) + "White to move\n"
  with_tool(() => {
    expect run_command("", input: diagram + "1. f6 2. e7 g5 3. h4")
      == run_command("", input: "c2 f6 e7 g5 h4")
    expect run_command("--before 4 -d 3", input: diagram + "7... f6 8. e7 8... g5\n9. h4 9. ... i3")
      == run_command("", input: "c2 f6 e7 g5")
    expect run_command("", input: diagram + "1... f6") == run_command("", input: "c2 f6")
    expect run_command("", input: "1. f6 1... g7") == run_command("", input: "f6 g7")
  })
}

test "a record can't open with a pair's second move if Black is to move" with scenarios {
  with_tool(() => {
    (diagram, _) = run_command("", input: "c2 f6").stdout.cut_text("\n\n")
    expect run_command("", input: "{diagram}\n2... e7 3. g5")
      == refusal("line 14: \"2...\" can only stand before the second move of pair 2")
  })
}
