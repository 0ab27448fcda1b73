# hex
Analyzes a position in 11 by 11 Hex. It says whether someone has won and shows the chain. If not, it looks for a forced win for the side to move, and prints the first move, a reply to each defence and the bridges that it relies on.

Build it with `stet build -o hex`. It reads the file that you name, or standard input.

    $ ./hex examples/win-in-3.txt
      a b c d e f g h i j k
     1 . . . . . . . O X . O
      2 . . . . . . . O X . .
       3 . . . . X . . X O . .
        4 . . . . X . . X O . .
         5 . . . X O X X . . . .
          6 . . O . O O X . . . .
           7 . . O X . O O X . . .
            8 . . X O . . . O . . .
             9 . . X O . . . . . . .
             10 . . X . . O . . . . .
              11 . . X . . . . . . . .
    Black to move

    Nobody has won yet.
    Black wins in 3 moves, starting with d6.

    Black d6
      if White f4: Black e2, then fills e1/f1
      if White elsewhere: Black f4 connects

    Bridges relied on (answer a stone in one carrier with the other):
      e1/f1 joins e2 to the top edge

A win in 3 means that the winner's third stone completes the chain, so filling a bridge takes a move. `e1/f1` names a bridge by its two carrier cells. "Then fills" means: answer a stone in one carrier with the other, and any other move by filling any of those bridges.

| Option | What it does |
|-|-|
| `--depth N` | Looks for wins of up to N moves, from 1 to 9. The default is 3. |
| `--puzzle` | Checks that exactly one first move wins within the depth. |
| `--moves` | Lists every move that keeps a win alive within the depth, by how long it takes. |
| `--defences` | Lists every defence that holds out longest. If the side to move has a win, these are the answers to each quickest first move. Otherwise they're the side to move's own defences. |

    ./hex --puzzle examples/win-in-3.txt
    ./hex --moves --depth 5 examples/win-in-3.txt
    (cat examples/win-in-3.txt; echo d6) | ./hex --defences
    echo '1. c2 2. swap 3. f6' | ./hex

The exit code is 1 if `--puzzle` finds no solution or several, 2 for a bad position or option, 3 if the output couldn't be written, and otherwise 0.

On 60 game-like positions, a search to depth 7 took at most 0.3 seconds, and to depth 9 at most 25. `--moves` and `--puzzle` have to settle every cell, and took up to 3 seconds at depth 7, a minute at depth 8 and longer at depth 9. The solution of a deep win can have thousands of lines.

## Writing a position
Black (X) joins the top and bottom, and moves first. White (O) joins the left and right. `#` starts a comment.
- **A move list** has cells from a1 to k11, between spaces, commas or line breaks, with or without numbers such as `1.`. The second move may be `swap` (or `swap-pieces`), or `swap-sides`. The last may be `resign`.
- **A diagram** has 11 rows of `.`, `X` or `B`, and `O` or `W`, in either case. Spaces, column letters and row numbers are optional. Add the line `Black to move` or `White to move`, or else the side with fewer stones moves, and Black if they're level. Moves may follow it.

## What's proved, and what isn't
**Proved, for every position:**
- A player is found to have won exactly when one chain of their stones touches both of their edges, and the chain that's returned is one.
- Growing a chain reaches just the stones that are joined to it. It never steps off the board, wraps between rows or passes through an opponent's stone.

**Checked on every run, by a check that's proved right:** each forced win, including each one behind `--puzzle`, `--moves` and `--defences`. A win that passes answers every legal defence, connects before the opponent and within the moves that it states, and relies on a bridge only while both carriers are empty. If one ever failed, the program would stop rather than print it.

**Only tested:**
- That no win is missed and none is quicker. "No forced win", "the only first move" and the lists of moves and defences depend on that. They're compared with a player that tries every move on nearly full boards, and with a second one on open boards up to depth 4.
- Reading positions, putting the answers into words, and naming the two ends of a bridge. Several printed solutions are played out against every defence.

## The code
| Where | What it has |
|-|-|
| src/geometry | Cells, 121-bit bitboards, flood fill and bridges |
| src/notation | Move lists and diagrams |
| src/search | The search, and the check of its plans |
| src | The command and its wording |
