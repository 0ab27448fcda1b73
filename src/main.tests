// These tests run the real main on a simulated machine.
import server/scenarios { CommandResult, run_command, start_command }

const finished_game = "a1 k1 a2 k2 a3 k3 a4 k4 a5 k5 a6 k6 a7 k7 a8 k8 a9 k9 a10 k10 a11"

// White wins in 3, by two bridges.
const two_bridges = """
  . . . . . . . . . . .
   . . . . . . . . . . .
    . . . . . . . . . . X
     . . . . . . X . X X .
      . . . X . O X O X X X
       X O . O O O O O O X .
        . . . X . X . X O O O
         . . . . X . . O X . .
          . . . . . . . O . . .
           . . . . O . . . . . .
            . . . . . . . . . . .
  White to move
  """

// Black wins in 4, by a threat that isn't a bridge.
const two_threats = """
  . . . . . . . . O X .
   . . . . . . . O X . .
    . . . . X O O X . . .
     . . . O X O X . . . .
      . . . X O . . . . . .
       . . . X O X O . . . .
        . . . X O O X . . . .
         . . O X . . . . . . .
          . . X O . . . . . . .
           . . X . . . . . . . .
            . . O . . . . . . . .
  """

// Runs the tool on an unfinished game, and returns what it says below the board.
fn answer(arguments: Str, input: Str, exit_code: u8 = 0) -> Text {
  result = run_command(arguments, input: input)
  expect (result.exit_code, result.stderr) == (exit_code, "")
  (_, below) = result.stdout.cut_text("Nobody has won yet.\n")
  below?.trim_suffix("\n") else panic("the game should be unfinished")
}

fn with_tool(scene: fn()) {
  scenarios.run(main, autostart: false, files: [("game", finished_game)], scene)
}

test "a finished game shows its winner and the chain" with scenarios {
  with_tool(() => {
    result = run_command("game")
    expected = """
        a b c d e f g h i j k
       1 X . . . . . . . . . o
        2 X . . . . . . . . . o
         3 X . . . . . . . . . o
          4 X . . . . . . . . . o
           5 X . . . . . . . . . o
            6 X . . . . . . . . . o
             7 X . . . . . . . . . o
              8 X . . . . . . . . . o
               9 X . . . . . . . . . o
               10 X . . . . . . . . . o
                11 X . . . . . . . . . .

      Black has won.
      Chain: a1 a2 a3 a4 a5 a6 a7 a8 a9 a10 a11

      """
    expect result == CommandResult { stdout: expected }
    expect run_command("", input: finished_game) == result
    expect run_command("-", input: finished_game) == result
  })
}

test "a win by bridges has a reply to a stone in each carrier" with scenarios {
  expected = """
    White wins in 3 moves, starting with b7.

    White b7, then fills a7/a8 c6/c7
      if Black a7: White a8, then fills c6/c7
      if Black a8: White a7, then fills c6/c7
      if Black c6: White c7, then fills a7/a8
      if Black c7: White c6, then fills a7/a8
      if Black elsewhere: White a7, then fills c6/c7

    Bridges relied on (answer a stone in one carrier with the other):
      a7/a8 joins b7 to the left edge
      c6/c7 joins b7 to d6
    """
  with_tool(() => { expect answer("", two_bridges) == expected })
}

test "a win is only found within the depth" with scenarios {
  expected = """
    Black wins in 4 moves, starting with b11.

    Black b11
      if White e1 e2: Black f2, then fills f1/g1
      if White f1: Black d2, then fills d1/e1 e2/d3
      if White elsewhere: Black e2, then fills e1/f1

    Bridges relied on (answer a stone in one carrier with the other):
      f1/g1 joins f2 to the top edge
      d1/e1 joins d2 to the top edge
      e2/d3 joins d2 to e3
      e1/f1 joins e2 to the top edge
    """
  with_tool(() => {
    expect answer("--depth 4", two_threats) == expected
    expect answer("", two_threats) == "Black has no forced win within 3 moves."
    expect answer("-d 9", "f6 swap") == "Black has no forced win within 9 moves."
  })
}

test "a win in one move needs no replies" with scenarios {
  expected =
    "Black wins in 1 move, starting with a11.\n\nBlack a11 connects\n\nIt relies on no bridges."
  with_tool(() => {
    expect answer("", finished_game.trim_suffix("a11")) == expected
  })
}

test "a puzzle is sound only if exactly one first move wins" with scenarios {
  with_tool(() => {
    expect answer("--puzzle -d 4", two_threats)
      == "The puzzle is sound: b11 is the only first move that wins within 4 moves."
    expect answer("--puzzle", two_threats, exit_code: 1)
      == "The puzzle has no solution. Black has no forced win within 3 moves."
    expect answer("--puzzle", two_bridges, exit_code: 1)
      == "The puzzle has more than one solution. "
        + "White has 2 winning moves within 3 moves:\n  in 3 moves: b7 c7"
    expect answer("--puzzle -d 2", "{finished_game.trim_suffix("a11")} k11 b10")
      == "The puzzle is sound: a11 is the only first move that wins within 2 moves.\n"
        + "It needs only 1 move."
    expect run_command("--puzzle game").exit_code == 1
  })
}

test "the winning moves are listed by how long they take" with scenarios {
  with_tool(() => {
    expect answer("--moves -d 4", two_bridges)
      == "White has 7 winning moves within 4 moves:\n"
        + "  in 3 moves: b7 c7\n  in 4 moves: a5 b5 c6 a7 b8"
    expect answer("--moves -d 2", two_bridges) == "White has no forced win within 2 moves."
  })
}

test "if the side to move wins, the defences are to each quickest first move" with scenarios {
  expected = """
    White wins in 3 moves, starting with b7.
    Whatever Black plays, White then needs 2 moves.

    White wins in 3 moves, starting with c7.
    Whatever Black plays, White then needs 2 moves.
    """
  with_tool(() => {
    expect answer("--defences -d 4", two_bridges) == expected
    expect answer("--defences", finished_game.trim_suffix("a11"))
      == "Black wins in 1 move, starting with a11."
  })
}

test "otherwise the defences are those of the side to move" with scenarios {
  with_tool(() => {
    expect answer("--defences", "{two_threats}\nb11")
      == "White holds out longest by: f1\nBlack then needs 3 moves."
    expect answer("--defences -d 4", "{two_threats}\na1")
      == "White stops Black from winning within 4 moves by: d1 e1 f1 g1 d2 e2 f2 d3 b11"
    expect answer("--defences", "f6")
      == "Whatever White plays, Black has no forced win within 3 moves."
  })
}

test "input that can't be read ends with a message and 2" with scenarios {
  with_tool(() => {
    expect run_command("x")
      == CommandResult { exit_code: 2, stderr: "hex: \"x\": no such file or folder\n" }
    expect run_command("", input: "f6\nf6")
      == CommandResult { exit_code: 2, stderr: "hex: line 2: f6 already has a stone\n" }
    expect run_command("game --depth {each(0, 10)}") == CommandResult {
      exit_code: 2,
      stderr: "hex: --depth: has to be from 1 to 9 (see --help)\n",
    }
  })
}

test "a reader that goes away ends the tool with 141" with scenarios {
  with_tool(() => {
    process = start_command("game")
    process.close_output()
    expect process.wait_for_exit(1m) == 141
  })
}
