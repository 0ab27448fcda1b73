// Diagrams that are read or refused, with the words of each refusal.
import notation/writing { diagram_with }
import server/scenarios { run_command }
import ../main { refusal, with_tool }

test "a short row is blamed on its own line, though its last stone touches its number"
    with scenarios {
  var rows = List.filled_by(11, at => "{at + 1}...........{at + 1}")
  rows[1] = "2.........B2"
  with_tool(() => {
    expect run_command("", input: rows.join("\n"))
      == refusal("line 2: a row needs 11 cells, but this one has 10")
  })
}

test "a diagram that leans the other way is refused" with scenarios {
  // This looks like a solid chain, but none of its stones would touch.
  diagram = """
              X . . . . . . . . . .
             . X . . . . . . . . .
            . . X . . . . . . . .
           . . . X . . . . . . .
          . . . . X . . . . . .
         . . . . . X . . . . .
        . . . . . . X . . . .
       . . . . . . . X . . .
      . . . . . . . . X . .
     . . . . . . . . . X .
    . . . . . . . . . . X
    """
  with_tool(() => {
    expect run_command("", input: diagram) == refusal(
      "line 2: the diagram leans the wrong way: b1 has to touch a2, so lower rows go to the right"
    )
  })
}

test "a diagram whose rows zigzag is read as usual" with scenarios {
  diagram = """
     . . . . . . . . . . .
    . . . . . . . . . . .
     . . . . . . . . . . .
    . . . . . . X . . . .
     . . . . . . . . . . .
    . . . . . X . . . . .
     . . . . O . . . . . .
    . . O . . . . . . . .
     . . . . . . . . . . .
    . . . . . . . . . . .
     . . . . . . . . . . .
    """
  with_tool(() => {
    expect run_command("", input: diagram) == run_command("", input: "g4 e7 f6 c8")
  })
}

test "after a diagram with White to move, the first pair may have only White's move"
    with scenarios {
  diagram = diagram_with(["...........", "..X........"]) + "White to move\n"
  with_tool(() => {
    expect run_command("", input: diagram + "1. f6 2. e7 g5 3. h4")
      == run_command("", input: "c2 f6 e7 g5 h4")
    expect run_command("--before 4 -d 3", input: diagram + "7... f6 8. e7 8... g5\n9. h4 9. ... i3")
      == run_command("", input: "c2 f6 e7 g5")
    expect run_command("", input: diagram + "1... f6") == run_command("", input: "c2 f6")
    expect run_command("", input: "1. f6 1... g7") == run_command("", input: "f6 g7")
  })
}

test "a record can't open with a pair's second move if Black is to move" with scenarios {
  with_tool(() => {
    (diagram, _) = run_command("", input: "c2 f6").stdout.cut_text("\n\n")
    expect run_command("", input: "{diagram}\n2... e7 3. g5")
      == refusal("line 14: \"2...\" can only stand before the second move of pair 2")
  })
}
