// These tests run the real main on a simulated machine.
import server/scenarios { CommandResult, run_command, start_command }

const finished_game = "a1 k1 a2 k2 a3 k3 a4 k4 a5 k5 a6 k6 a7 k7 a8 k8 a9 k9 a10 k10 a11"

fn with_tool(scene: fn()) {
  scenarios.run(main, autostart: false, files: [("game", finished_game)], scene)
}

test "a finished game shows its winner and the chain" with scenarios {
  with_tool(() => {
    result = run_command("game")
    expected = """
        a b c d e f g h i j k
       1 X . . . . . . . . . o
        2 X . . . . . . . . . o
         3 X . . . . . . . . . o
          4 X . . . . . . . . . o
           5 X . . . . . . . . . o
            6 X . . . . . . . . . o
             7 X . . . . . . . . . o
              8 X . . . . . . . . . o
               9 X . . . . . . . . . o
               10 X . . . . . . . . . o
                11 X . . . . . . . . . .

      Black has won.
      Chain: a1 a2 a3 a4 a5 a6 a7 a8 a9 a10 a11

      """
    expect result == CommandResult { stdout: expected }
    expect run_command("", input: finished_game) == result
    expect run_command("-", input: finished_game) == result
  })
}

test "input that can't be read ends with a message and 2" with scenarios {
  with_tool(() => {
    expect run_command("x")
      == CommandResult { exit_code: 2, stderr: "hex: \"x\": no such file or folder\n" }
    expect run_command("", input: "f6\nf6")
      == CommandResult { exit_code: 2, stderr: "hex: line 2: f6 already has a stone\n" }
  })
}

test "a reader that goes away ends the tool with 141" with scenarios {
  with_tool(() => {
    process = start_command("game")
    process.close_output()
    expect process.wait_for_exit(1m) == 141
  })
}
