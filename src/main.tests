// These tests run the real main on a simulated machine. Those of each feature are in end_to_end/,
// and use the helpers here.
import server/scenarios { CommandResult, run_command, start_command }
import ./end_to_end/games { finished_game }

pub fn with_tool(scene: fn()) {
  scenarios.run(main, autostart: false, files: [("game", finished_game)], scene)
}

// Runs the tool on an unfinished game, and returns what it says below the board.
pub fn answer(arguments: Str, input: Str, exit_code: u8 = 0) -> Text {
  result = run_command(arguments, input: input)
  expect (result.exit_code, result.stderr) == (exit_code, "")
  (_, below) = result.stdout.cut_text("Nobody has won yet.\n")
  below?.trim_suffix("\n") else panic("the game should be unfinished")
}

pub fn refusal(message: Str) -> CommandResult {
  CommandResult { exit_code: 2, stderr: "hex: {message}\n" }
}

test "input that can't be read ends with a message and 2" with scenarios {
  with_tool(() => {
    expect run_command("x")
      == CommandResult { exit_code: 2, stderr: "hex: \"x\": no such file or folder\n" }
    expect run_command("", input: "f6\nf6")
      == CommandResult { exit_code: 2, stderr: "hex: line 2: f6 already has a stone\n" }
    expect run_command("game --depth {each(0, 10)}") == CommandResult {
      exit_code: 2,
      stderr: "hex: --depth: has to be from 1 to 9 (see --help)\n",
    }
  })
}

test "a reader that goes away ends the tool with 141" with scenarios {
  with_tool(() => {
    process = start_command("game")
    process.close_output()
    expect process.wait_for_exit(1m) == 141
  })
}
