# Notes

## Rules that must always hold
1. I'm told that a player has won exactly when one chain of their stones touches both of their
   edges, and the chain that I'm shown is such a chain.
2. A chain never steps off the board, never wraps from one row into the next, and never passes
   through an opponent's stone.
3. Every forced win that I'm told of answers every legal defence within the stated number of moves.
   That includes the win of a player who is joined by bridges, and each win or loss in a review,
   which agrees with what `--before` says of that position at the same depth.
4. A bridge counts as safe only while both of its carrier cells are empty.
5. No win within the depth is missed, so a puzzle that's called sound has no second solution, and
   the lists of winning moves and of longest defences are complete.
6. The position that's analyzed is the one that I pasted. What can't be read is refused, and the
   refusal names the line that's at fault.
7. A review calls a stone a mistake exactly when another empty cell had a better grade. Every grade
   that I'm shown is right, and no best cell is left out.
8. The line that says who is joined by bridges is the same at every depth, and with every option
   that shows that position. It changes no other answer, and no exit code.

## Other rules that a user would notice
These are the ones that neither SPEC.md nor README.md gives.

### Reading a position
- Empty input is refused. So is any move after a resignation, and any but `resign` after a win. A
  resignation doesn't count as a win.
- `swap`, or `swap-pieces`, takes over the first stone, which turns white and is mirrored in the
  long diagonal. `swap-sides` is accepted too, and leaves the board as it is.
- Any move number may be left out, but the rest have to fit one way of counting, in which the swap
  is a move. They start at 1, or anywhere after a diagram.
- After a diagram with White to move, pairs may start with White's move, or the first pair may have
  only White's move, as in `1. f6 2. e7 g5`. With Black to move, pairs may start with White's move
  only if Black's first move has no number.
- `N...` may stand before the second move of pair N, and nowhere else, so it can open a record only
  after a diagram with White to move. It may be written `N. ...`, even across a line break. A record
  may end with a spare `N.`, but not with `N...`.
- A diagram may have any number of stones of each color, but a row number has to be the right one.
- A diagram that leans the wrong way is refused at the first row that steps left. That goes by each
  row's first cell, counting a tab as one character. A fault in a row, or a missing row, is reported
  ahead of it.
- Where a diagram still lacks a row, a line that could be either that row or a move, as `2.B2` could
  for row 2, is refused as a row that's too short.

### Answers
- A finished game is drawn with its winning chain in capitals, and the other stones in lower case.
  Only `--review` adds anything, and `--puzzle` exits with 1.
- `--puzzle`, `--moves` and `--defences` may be combined, and are printed in place of the solution.
- A puzzle is sound even if its only solution is quicker than the depth, and the answer then says
  how quick it is.
- Defences that escape a win within the depth all count as the longest, since nothing is known
  beyond it.
- Until the game is won, either player may be said to be joined, even one who has resigned. A bridge
  from the second line to their own edge counts. The line has a chain with the fewest bridges,
  however many, in order from the top or the left edge, and counts a move for each. A quicker win
  may exist.

### Looking back at a game
- Swaps and resignations count as moves for `--review` and `--before`, and a diagram's stones don't.
  `--before N` is refused if N isn't one of the record's moves.
- A review follows the final position, finished or not, and has the mistakes in the order that they
  were played. It's refused if no stone is played.
- A swap is never a mistake, and is never suggested. It's the side to move who resigns, which is
  never a mistake once the game has been won.
- A review's last line names the player whom the last stone's grade favors, and the earliest move
  from which every stone's grade does. So it can name a player who then resigned.

### Time and memory
- Lists, puzzle verdicts and reviews need under 1 GB at any depth. A printed solution may need more.
- Reviewing a 60-move game at depth 7 takes 30 seconds at most.
