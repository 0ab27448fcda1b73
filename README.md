# hex
Analyzes a position in 11 by 11 Hex. It says whether someone has won and shows the chain. If not, it says whether someone is already joined by bridges, looks for a forced win for the side to move, and prints the first move, a reply to each defence and the bridges that it relies on. It can also review a whole game, and go back to any move.

Build it with `stet build -o hex`. It reads the file that you name, or standard input.

    $ ./hex examples/win-in-3.txt
      a b c d e f g h i j k
     1 . . . . . . . O X . O
      2 . . . . . . . O X . .
       3 . . . . X . . X O . .
        4 . . . . X . . X O . .
         5 . . . X O X X . . . .
          6 . . O . O O X . . . .
           7 . . O X . O O X . . .
            8 . . X O . . . O . . .
             9 . . X O . . . . . . .
             10 . . X . . O . . . . .
              11 . . X . . . . . . . .
    Black to move

    Nobody has won yet.
    Black wins in 3 moves, starting with d6.

    Black d6
      if White f4: Black e2, then fills e1/f1
      if White elsewhere: Black f4 connects

    Bridges relied on (answer a stone in one carrier with the other):
      e1/f1 joins e2 to the top edge

A win in 3 means that the winner's third stone completes the chain, so filling a bridge takes a move. `e1/f1` names a bridge by its two carrier cells. "Then fills" means: answer a stone in one carrier with the other, and any other move by filling any of those bridges.

| Option | What it does |
|-|-|
| `--depth N` | Looks for wins of up to N moves, from 1 to 9. The default is 3, or 7 with `--review` or `--before`. |
| `--puzzle` | Checks that exactly one first move wins within the depth. |
| `--moves` | Lists every move that keeps a win alive within the depth, by how long it takes. |
| `--defences` | Lists every defence that holds out longest. If the side to move has a win, these are the answers to each quickest first move. Otherwise they're the side to move's own defences. |
| `--review` | Lists the game's mistakes, and what was better. Of the other options, it takes only `--depth`. |
| `--before N` | Analyzes the position just before move N, as if it had been pasted alone. It works with `--depth`, `--puzzle`, `--moves` and `--defences`. The whole record still has to be legal. |

    ./hex --puzzle examples/win-in-3.txt
    ./hex --moves --depth 5 examples/win-in-3.txt
    (cat examples/win-in-3.txt; echo d6) | ./hex --defences
    echo '1. c2 2. swap 3. f6' | ./hex
    echo '1. c2 swap 2. f6 e7' | ./hex --before 4

For `--review` and `--before`, moves are counted one at a time from 1, whatever numbers the record uses, so e7 is move 4 there. Swaps and resignations count. After a diagram, the first move that follows it is 1. Without one, `--before 1` is the empty board.

The exit code is 1 if `--puzzle` finds no solution or several, 2 for a bad position or option, 3 if the output couldn't be written, and otherwise 0.

These times were measured on 300 positions from generated games, and on 1,000 such games of up to 60 moves, of which 100 were reviewed at depth 9.

| Question | Typical at depth 7 | Slowest at depth 7 | Typical at depth 9 | Slowest at depth 9 |
|-|-|-|-|-|
| A solution | under 0.01 s | 0.1 s | 0.01 s | 52 s |
| `--moves`, `--puzzle` or `--defences` | under 0.01 s | under 0.1 s | 0.01 s | 4 s |
| `--review` | 0.02 s | 0.6 s | 3 s | 42 s |

Rare games take longer. A search for the slowest review of 60 moves at depth 7 found one of 10 seconds. A list at depth 9 can take minutes on a diagram where one side has far more stones than the other.

Lists, puzzle verdicts and reviews took at most 180 MB on those games, and 300 MB on such diagrams. A solution is printed whole, and can pass a million lines at depth 9. One of 1,172,371 lines, or 58 MB, took 260 MB of memory.

## Joined by bridges
A player is joined by bridges when their stones lead from one of their edges to the other, by stones that touch and by bridges whose carriers are empty. A bridge from the second line to their own edge counts. Until the game is won, one more line says so:

    $ echo f6 a1 g4 a2 h2 a3 e8 a4 d10 a5 | ./hex
    ...
    Nobody has won yet.
    Black is joined by bridges, and wins within 6 moves: h1/i1 g3/h3 f5/g5 e7/f7 d9/e9 c11/d11
    Black has no forced win within 3 moves.

It shows a chain with the fewest bridges, in order from the top edge for Black and from the left for White. Filling each takes a move, however many there are, though there may be a quicker win. No two of them share a carrier, since one stone there would attack both, so a chain that needs such a pair doesn't count.

The line is about either player, whoever is to move or has resigned. It's the same at every depth and with every option, and is about the position that's drawn: the final one for `--review`, and the earlier one for `--before`. Solutions, lists, puzzle verdicts and reviews go by the depth alone, which is why the last line above finds no win within 3.

In a game, looking for the chain takes no noticeable time. The slowest diagram that was found, a maze of bridges that was built for the purpose, took 0.3 seconds.

## Reviewing a game
`--review` prints the final position, and then the mistakes in the order that they were played.

    $ echo i9 swap j9 k8 j8 g5 j4 b6 j2 i6 j6 a5 j3 a8 j5 g8 j7 j1 e8 i8 k1 \
        i10 k9 k10 j10 h7 e9 i11 j11 | ./hex --review --depth 3
    ...
    Mistakes, looking 3 moves ahead:
      22. White i10 (loses in 2), best: i11 (loses in 3)
      23. Black k9 (undecided), best: j10 (wins in 2)
      24. White k10 (loses in 2), best: j11 (undecided)
      27. Black e9 (wins in 2), best: i11 j11 (wins in 1)
    Black has a forced win from move 24 on.

Each stone is graded on the position that it was played in. These are the grades, best first, and N is always the fewest moves that are needed:
- `wins in N`: it forces a win in N moves within the depth, itself included. Smaller is better.
- `undecided`: neither of the others.
- `loses in N`: the opponent then has a forced win in N moves within the depth. Larger is better.

A stone is a mistake if some empty cell had a better grade, and every cell with the best grade is listed. A swap is never a mistake, and is never suggested. It's the side to move who resigns, which is a mistake only if they had a forced win within the depth. The last line names the player whom the last stone's grade favors, and the earliest move from which every stone's grade does.

Finished games are reviewed too. After a diagram, only the moves that follow it are, and a record in which no stone is played is refused. To see the win that was missed at move 23, run it again with `--before 23` in place of `--review`.

## Writing a position
Black (X) joins the top and bottom, and moves first. White (O) joins the left and right. `#` starts a comment.
- **A move list** has cells from a1 to k11, between spaces, commas or line breaks, with or without numbers such as `1.`. The second move may be `swap` (or `swap-pieces`), or `swap-sides`. The last may be `resign`.
- **A diagram** has 11 rows of `.`, `X` or `B`, and `O` or `W`, in either case. Spaces, column letters and row numbers are optional. Add the line `Black to move` or `White to move`, or else the side with fewer stones moves, and Black if they're level, which is the wrong guess after a `swap`. Moves may follow it.

Move numbers may count moves or pairs, and any of them may be left out. They start at 1, or anywhere after a diagram. After a diagram with White to move, pairs may start with White's move, or the first pair may have only White's move, as in `1. f6 2. e7 g5`. In a record that counts pairs, `N...` or `N. ...` may stand before the second move of pair N, and nowhere else, so it can open a record only after a diagram with White to move.

A record is refused unless all of its numbers fit one way of counting, but a loss that still fits one goes unnoticed. `1. f6 e7 3. g5` is read as three moves, though it may have lost its second pair. After a diagram, a record that has lost its first move can be read with the colors of the rest exchanged.

A diagram is read as leaning the way that the one above does, so b1 touches a2. It's refused as leaning the wrong way if six or more rows have their first cell further left than the row above's, counting a tab as one character. Any other is read as usual, so there's no warning if it was meant to lean left but has lost its indents, or steps left on only every other row.

## What's proved, and what isn't
The proofs begin once the text has been read as stones and moves, and end before the answer is put into words. They cover every run that gives an answer, and don't show that a run will.

Apart from the line about bridges, every answer goes by the depth. A win that takes longer counts as no win, so it doesn't spoil a puzzle or a defence, and missing it isn't a mistake.

**Proved, for every position and depth:**
- A player is found to have won exactly when one chain of their stones touches both of their edges. The chain that's shown is a shortest one.
- Growing a chain reaches just the stones that are joined to it. It never steps off the board, wraps between rows or passes through an opponent's stone.
- No forced win is missed, with both sides free to play on any empty cell. No first move wins faster than the one that's shown, though a later reply may not be the quickest.
- No winning first move is left off the list, or given more moves than it needs. So a puzzle that's called sound has no second solution.
- A move adds one stone for the side to move and passes the turn, and `swap` mirrors the only stone and makes it White's. Each is accepted exactly when it's legal, and is recorded with the position that it was played in.
- No stone has two grades, so none is both a win and a loss.

**Checked on every run, by a check that's proved right.** If one of these ever failed its check, the program would stop rather than print it.
- Each printed solution answers every legal defence, and connects before the opponent, within the moves that it states. It relies on a bridge only while both carriers are empty, and only if they join the two ends that it names.
- The wins behind `--puzzle`, `--moves`, `--defences` and `--review` answer every legal defence too. They're found by a race to fill one of a list of routes across the board. The race is proved right, and each route is checked to connect. Where there are too many routes to list, a win is found another way, and checked by a race.
- Each chain in a "joined by bridges" line leads from edge to edge in the order that's listed, and its carriers are empty and unshared. Whoever is to move, it wins against every legal defence within as many moves as it has bridges. The other player has no forced win at any depth.

**Proved, with the help of those checks:**
- A puzzle passes exactly when nobody has won and just one first move wins.
- A list of defences has all those that hold out longest, and no others.
- In a review, every grade is right, with the fewest moves.
- A stone is a mistake exactly when some empty cell had a better grade. A resignation is one exactly when nobody had won and the side to move had a forced win. A swap never is.
- A mistake's best cells are all those with the best grade, and no others.
- A review's last line names the player whom the last stone's grade favors, if any, and the earliest stone from which every grade does.

**Only tested:**
- That each win and route that the search finds passes its check, so that the program doesn't stop.
- Time and memory. Lists and reviews of 12 generated games at depth 9 have to need under 1 GB, and 22 reviews of hard games at depth 7 under 30 seconds each.
- That a player who is joined by bridges is always found, that the chain has the fewest bridges, and that it always passes its check. The printed line is compared with an independent model's on 2,000 generated diagrams and a chain of 22 bridges, and across the options on about 80 game positions.
- That a swap could never stop a forced win. The proofs don't count it as a defence. From each of the 121 openings, no chain can be finished within 9 moves.
- Reading the text. Generated diagrams and move lists, in a mix of the styles above, are compared with the stones that they were written from, and ones with a bad row or word, or with numbered moves that are lost or out of order, have to be refused. A bad row has to be blamed on its own line, and a diagram refused exactly if six or more rows step left. The numbers of a four-move record are tried in every combination from 1 to 3, with and without dots.
- Putting the answers into words, and the exit codes. Printed solutions of every length from 1 to 9 are read back and checked against every defence, along with their lists of bridges. The printed lists and verdicts are compared with an independent player's, up to depth 4. That includes which first moves `--defences` gives the answers to. Printed reviews are compared with that player's up to depth 3, and one of 60 moves with what `--before` says of each position at depth 7.
- Acting on the options: the default depth, the refusals, and that `--before` answers as the shortened record would.

## The code
| Where | What it has |
|-|-|
| src/geometry | Cells, 121-bit bitboards, flood fill and bridges |
| src/notation | Move lists and diagrams, and the record of a game |
| src/search | The search for a solution (board_search.stet), the quicker one behind lists and reviews (combined_search.stet), the checks of plans and of chains of bridges, and the grades of stones. The rules of the game that the proofs go by are in plans.stet |
| src/search/proofs | The lemmas behind the search's claims |
| src | The command, the review of a game, and their wording |
