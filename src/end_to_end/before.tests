// Going back to a move with --before.
import notation/writing { diagram_with }
import server/scenarios { run_command }
import ../main { answer, refusal, with_tool }
import ./games { resigned_game, swapped_game, two_bridges }

test "--before goes back to a move, and looks 7 moves ahead by default" with scenarios {
  with_tool(() => {
    expect answer("--before 19 --defences", resigned_game)
      == "Black holds out longest by: k3 k4 f5 f6 a8\nWhite then needs 5 moves."
    expect answer("--before 23 --puzzle -d 2", swapped_game)
      == "The puzzle is sound: j10 is the only first move that wins within 2 moves."
    expect answer("--before 1", "f6") == "Black has no forced win within 7 moves."
  })
}

test "--before answers as if that position had been pasted alone" with scenarios {
  moves = "{swapped_game} resign".words().map(word => "{word}")
  options = each("", "--puzzle", "--moves --defences")
  with_tool(() => {
    for played in 1..moves.size {
      expect run_command("-d 3 {options} --before {played + 1}", input: moves.join(" "))
        == run_command("-d 3 {options}", input: moves[..played].join(" "))
    }

    expect run_command("-d 3 {options} --before 1", input: swapped_game)
      == run_command("-d 3 {options}", input: diagram_with([]))
  })
}

test "the first move after a diagram is move 1" with scenarios {
  with_tool(() => {
    expect answer("--before 1 -d 3", "{two_bridges}\n24. b7 25. a7") == answer("", two_bridges)
  })
}

test "--before needs one of the record's moves, and a record that's legal throughout"
    with scenarios {
  counting = "moves are counted one at a time from 1"
  with_tool(() => {
    for number in [-1, 0, 24] {
      expect run_command("--before {number}", input: resigned_game)
        == refusal("there's no move {number}: {counting}, and the record has 23")
    }

    expect run_command("--before 1", input: two_bridges)
      == refusal("there's no move 1: {counting}, and the record has 0")
    expect run_command("--before 2", input: "f6 e7 g5 e7")
      == refusal("line 1: e7 already has a stone")
    expect run_command("--before f6 game") == refusal("--before has to be an integer (see --help)")
  })
}
