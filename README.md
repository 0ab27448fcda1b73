# hex
`hex` analyzes positions in the game of Hex, on an 11 by 11 board. It tells you whether someone has won, and shows the winning chain. If nobody has, it looks for a forced win for the side to move, and shows how to answer each defence. Composers can use it to check that a puzzle has just one solution, and players and teachers can use it to find the mistakes in a game.

## Writing a position
Black (X) joins the top and bottom, and moves first. White (O) joins the left and right. You can write a position in either of two ways, and in both, `#` starts a comment.

**A move list** names cells from a1 to k11, between spaces, commas or line breaks, as in `f6 e7 g5`. You may number the moves (`1. f6 2. e7`) or their pairs (`1. f6 e7 2. g5`). The second move may be `swap`, and the last may be `resign`.

**A diagram** has 11 rows of 11 marks: `.` for an empty cell, `X` or `B` for Black, and `O` or `W` for White, in either case. Spaces, column letters and row numbers are optional. The board leans to the right, as in the example below, so b1 touches a2. Add the line `Black to move` or `White to move` to say whose turn it is. Moves may follow the diagram.

## Finding a win
Build the program with `stet build -o hex`. It reads the file that you name, or else standard input. This example's file holds a diagram, which the answer begins by drawing.

    $ ./hex examples/win-in-3.txt
      a b c d e f g h i j k
     1 . . . . . . . O X . O
      2 . . . . . . . O X . .
       3 . . . . X . . X O . .
        4 . . . . X . . X O . .
         5 . . . X O X X . . . .
          6 . . O . O O X . . . .
           7 . . O X . O O X . . .
            8 . . X O . . . O . . .
             9 . . X O . . . . . . .
             10 . . X . . O . . . . .
              11 . . X . . . . . . . .
    Black to move

    Nobody has won yet.
    Black wins in 3 moves, starting with d6.

    Black d6
      if White f4: Black e2, then fills e1/f1
      if White elsewhere: Black f4 connects

    Bridges relied on (answer a stone in one carrier with the other):
      e1/f1 joins e2 to the top edge

A win in 3 means that the winner's third stone completes the chain. A bridge is a link that can be made through either of two empty cells, its carriers, such as `e1/f1`. Filling one takes a move. "Then fills" tells you to answer a stone in one carrier with the other, and any other move by filling any of those bridges.

## Asking other questions
| Option | What it does |
|-|-|
| `--depth N` | It looks for wins of up to N moves, from 1 to 9. The default is 3, or 7 with `--review` or `--before`. |
| `--puzzle` | It checks that exactly one first move wins. |
| `--moves` | It lists every move that keeps a win alive, by how long the win takes. |
| `--defences` | It lists every defence that holds out longest. If the side to move has a win, these are the answers to each quickest first move. Otherwise they're that side's own defences. |
| `--review` | It lists the game's mistakes, and what was better. Of the other options, it takes only `--depth`. |
| `--before N` | It analyzes the position just before move N, as if that had been pasted alone. The whole record still has to be legal. |

The exit code is 1 if `--puzzle` finds no solution or several, 2 for a bad position or option, 3 if the output couldn't be written, and otherwise 0.

### Reviewing a game
    $ echo i9 swap j9 k8 j8 g5 j4 b6 j2 i6 j6 a5 j3 a8 j5 g8 j7 j1 e8 i8 k1 \
        i10 k9 k10 j10 h7 e9 i11 j11 | ./hex --review --depth 3
    ...
    Mistakes, looking 3 moves ahead:
      22. White i10 (loses in 2), best: i11 (loses in 3)
      23. Black k9 (undecided), best: j10 (wins in 2)
      24. White k10 (loses in 2), best: j11 (undecided)
      27. Black e9 (wins in 2), best: i11 j11 (wins in 1)
    Black has a forced win from move 24 on.

Each stone is graded `wins in N` if it forces a win in N moves, itself included, `loses in N` if the opponent can then force one, and otherwise `undecided`. N is the fewest moves that are needed. A quicker win is better, and so is a slower loss. A stone is a mistake if another cell had a better grade, and a resignation is one if the side to move had a forced win.

Moves are counted one at a time from 1, whatever numbers the record uses. To see the win that was missed above, use `--before 23` in place of `--review`.

### Joined by bridges
If a player's stones already lead from edge to edge, by touching and by bridges that share no carrier, one more line says so. That player can force a win whoever is to move, even if it takes longer than the depth.

    $ echo f6 a1 g4 a2 h2 a3 e8 a4 d10 a5 | ./hex
    ...
    Nobody has won yet.
    Black is joined by bridges, and wins within 6 moves: h1/i1 g3/h3 f5/g5 e7/f7 d9/e9 c11/d11
    Black has no forced win within 3 moves.

## Limits
- Apart from the line about bridges, every answer goes by the depth. A win that takes longer counts as no win, so it doesn't spoil a puzzle or a defence, and missing it isn't a mistake.
- Up to depth 7, nearly every answer takes under a second, though one review took 10. At depth 9, a solution or a review can take about a minute, and a list can take minutes if one side has far more stones than the other.
- A solution is printed whole, and can pass a million lines at depth 9. The hardest positions that were tried needed about 300 MB of memory.
- If a diagram doesn't say whose turn it is, the side with fewer stones moves, or Black if they're level. That's the wrong guess after a `swap`.
- A diagram is refused as leaning the wrong way if six or more rows begin left of the row above. There's no warning if it was meant to lean left but has lost its indents, or steps left on only every other row.
- A move list is refused if its numbers are out of step, but lost moves can still go unnoticed. `1. f6 e7 3. g5` is read as three moves, though it may have lost its second pair. After a diagram, losing the first move can exchange the colors of the rest.

NOTES.md has the finer rules.

## What's proved, checked and tested
The proofs begin once the text has been read as stones and moves, and end before the answer is put into words. They cover every run that gives an answer, and don't show that a run will.

**These are proved,** for every position and depth. Those about lists, puzzles and reviews rely on the checks below.
- A player is found to have won exactly when one chain of their stones touches both of their edges, and a shortest such chain is shown. A chain never leaves the board, wraps between rows or passes through an opponent's stone.
- A move is accepted exactly when it's legal, and changes the board as the rules say.
- No forced win within the depth is missed, with both sides free to play on any empty cell. No first move wins faster than a solution's, though a later reply may not be the quickest.
- The lists of winning moves and of longest defences have all the right cells, and no others. A puzzle passes exactly when nobody has won and just one first move wins.
- A review's grades, mistakes, best cells and last line are right.

**These are checked on each run,** by checks that are proved to accept nothing false. If one failed, the program would stop without an answer.
- A solution answers every legal defence within the moves that it states, and relies only on bridges whose carriers are both empty.
- Each way across the board that a list, a puzzle's verdict or a review relies on really does connect, so their wins answer every legal defence too. Where there are too many ways to list, the win is found by one search and confirmed by another.
- The bridges in a "joined by bridges" line lead from edge to edge, and their carriers are empty and unshared, so the player wins within the moves that it states.

**These are only tested,** mostly on generated games and against independent models.
- The text is read as the position that you wrote, or is refused.
- The answers are put into the right words, and the options and exit codes work as described.
- What the searches find passes the checks above, so the program doesn't stop.
- A player who is joined by bridges is always found, with the fewest bridges.
- A swap could never stop a win within 9 moves. The proofs don't count it as a defence.
- Lists and reviews keep to the limits on time and memory in NOTES.md.

## The code
Run `stet prove` for the proofs, and `stet test --thorough --scripts` for the tests.
- src/geometry has the cells, the 121-bit bitboards, flood fill and bridges.
- src/notation reads move lists and diagrams, starting from reader.stet.
- src/search finds the wins. rules.stet says what a forced win is, and analysis.stet has the questions that can be asked. board_search.stet finds the solutions that are printed. combined_search.stet answers the rest, by the quicker race_search.stet where it can.
- src itself has the command, the review of a game and the wording of the answers.
- src/end_to_end tests the whole command, and the scripts in test/ try the built program.
