# Notes

## Open questions about the spec
None. The owner has settled nine earlier questions, which are listed at the end.

## Rules that must always hold
1. I'm told that a player has won exactly when one chain of their stones touches both of their
   edges, and the chain that I'm shown is such a chain.
2. A chain never steps off the board, never wraps from one row into the next, and never passes
   through an opponent's stone.
3. A forced win that I'm shown answers every legal defence within the stated number of moves. That
   includes the win of a player who is said to be joined by bridges.
4. A bridge counts as safe only while both of its carrier cells are empty.
5. No win within the depth is missed, so a puzzle that's called sound has no second solution, and
   the lists of winning moves and of longest defences are complete.
6. The position that's analyzed is the one that I pasted. What can't be read is refused, and the
   refusal names the line that's at fault.
7. A review calls a stone a mistake exactly when another empty cell had a better grade. Every grade
   that I'm shown is right, and no best cell is left out.
8. Every win or loss that a review reports answers every legal defence, and agrees with what
   `--before` says of that position at the same depth.
9. The line that says who is joined by bridges is the same at every depth, and with every option
   that shows that position. It changes no other answer, and no exit code.

## Other rules that a user would notice
- The first move that's shown is one of the quickest. Later replies always win in time, but aren't
  always the quickest.
- Defences that escape a win within the depth all count as the longest, since nothing is known
  beyond it.
- A finished game is drawn with its winning chain in capitals, and the other stones in lower case.
  The chain is a shortest one. Only `--review` adds anything, and `--puzzle` exits with 1.
- Until the game is won, a player whose stones lead from edge to edge, by touching and by safe
  bridges, is said to be joined, whoever is to move or has resigned. The line has a chain with the
  fewest bridges, however many, in order from the top or the left edge, and counts a move for each.
  A quicker win may exist.
- `--puzzle`, `--moves` and `--defences` may be combined, and are printed in place of the solution.
- Empty input is refused, and so is a move after a win or a resignation. A resignation doesn't count
  as a win.
- The swap counts as a move in a record's numbers. A record may end with a spare `N.`, but not with
  `N...`, which needs its move. A line break may come between the `N.` and the dots of `N. ...`.
- After a diagram with Black to move, pairs may start with White's move only if Black's first move
  has no number.
- A diagram may have any number of stones of each color, but a row number has to be the right one.
- A diagram that leans the wrong way is refused at the first row that steps left. A fault in a row, or
  a missing row, is reported ahead of that.
- Where a diagram still lacks a row, a line that could be either that row or a move, as `2.B2` could
  for row 2, is refused as a row that's too short.
- `--review` grades a stone `wins in N`, `undecided` or `loses in N`, best first, with the fewest
  moves for N. A quicker win is better, and so is a slower loss. Mistakes don't change the exit code.
- A review's last line goes by the stones alone, so it can name a player who then resigned.
- A swap is never a mistake, and is never suggested. It's the side to move who resigns, and that's a
  mistake only if they had a forced win within the depth, so never once the game has been won.
- `--review` and `--before` count moves one at a time from 1, whatever numbers the record uses. Swaps
  and resignations count, and a diagram's stones don't.
- `--before N` answers as if the position before move N had been pasted alone, exit code and all.
  The rest of the record still has to be readable and legal.
- `--review` is refused if no stone is played, or with `--before`, `--puzzle`, `--moves` or
  `--defences`. So is an N that isn't one of the record's moves.
- Lists, puzzle verdicts and reviews need under 1 GB at any depth. A printed solution may need more.
- Reviewing a 60-move game at depth 7 takes 30 seconds at most.

### Settled by the owner
- **Filling a bridge counts as a move.** "A win in 3" means that the winner's third stone completes
  a solid chain, so a chain that hangs on two bridges is still two moves from won.
- **"A few moves" is 3 by default, and at most 9.** With `--review` or `--before`, the default is 7.
  Within 9 moves nobody can win from a board that has one stone, so the swap is never a defence that
  the search has to answer.
- **A slower win spoils a puzzle only if it's within the depth** that was asked for. A first move
  that wins in 4 doesn't spoil a win in 3.
- **Plain `swap` takes over the first stone:** it turns white and is mirrored in the long diagonal.
  `swap-sides` is accepted too, and leaves the board as it is.
- **A diagram needn't say whose turn it is.** After a `swap`, level stones mean that it's White's
  turn, though the guess is Black. The answer says who it took to move.
- **Only the first move of a solution has to be the quickest.** A reply may fill a bridge when the
  defence has left a win in one move elsewhere.
- **A puzzle is sound even if its only solution is quicker than the depth.** The exit code is 0, and
  the answer says how quick it is.
- **Two bridges of a "joined by bridges" chain may not share a carrier,** on either turn. The line
  shows the fewest bridges that share none, or isn't printed.
- **A solution is printed whole,** though it can pass a million lines at depth 9.
