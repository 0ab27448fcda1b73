# Notes

## Open questions about the spec
- **Does filling a bridge count as a move?** Here it does. "A win in 3" means that the winner's
  third stone completes a solid chain, so a chain that hangs on two bridges is still two moves from
  won. Some books stop counting once only bridges are left, and would give a smaller number.
- **How many is "a few moves"?** The default is 3, and the most is 9. Within 9 moves nobody can win
  from a board that has one stone, so the swap is never a defence that the search has to answer.
- **Does a slower win spoil a puzzle?** Only if it's within the depth that was asked for. A first
  move that wins in 4 doesn't spoil a win in 3.
- **Which swap is meant?** Plain `swap` takes over the first stone: it turns white and is mirrored
  in the long diagonal. `swap-sides` is accepted too, and leaves the board as it is.
- **Should a diagram have to say whose turn it is?** Here it needn't. But after a `swap`, level
  stones mean that it's White's turn, and the guess is Black. The answer says who it took to move.
- **Should every printed reply be the quickest?** Here only the first move is. A reply may fill a
  bridge when the defence has left a win in one move elsewhere. Quickest replies would make the
  solutions longer, and lose "then fills".
- **Is a puzzle sound if its only solution is quicker than the depth?** Here it is, with exit code
  0, and the answer says how quick it is. A composer who wants a win in exactly 3 has to read that.

## Rules that must always hold
1. I'm told that a player has won exactly when one chain of their stones touches both of their
   edges, and the chain that I'm shown is such a chain.
2. A chain never steps off the board, never wraps from one row into the next, and never passes
   through an opponent's stone.
3. A forced win that I'm shown answers every legal defence within the stated number of moves.
4. A bridge counts as safe only while both of its carrier cells are empty.
5. No win within the depth is missed, so a puzzle that's called sound has no second solution, and
   the lists of winning moves and of longest defences are complete.
6. The position that's analyzed is the one that I pasted. What can't be read is refused.

## Other rules that a user would notice
- The first move that's shown is one of the quickest. Later replies always win in time, but aren't
  always the quickest.
- Defences that escape a win within the depth all count as the longest, since nothing is known
  beyond it.
- A finished game is drawn with its winning chain in capitals, and the other stones in lower case.
  The chain is a shortest one. No option adds anything, and `--puzzle` exits with 1.
- `--puzzle`, `--moves` and `--defences` may be combined, and are printed in place of the solution.
- Empty input is refused, and so is a move after a win or a resignation. A resignation doesn't count
  as a win.
- Move numbers start at 1, or anywhere after a diagram, and any of them may be left out. They count
  either moves or pairs all the way through, and the swap counts as a move. A loss that still fits
  isn't noticed: `1. f6 e7 3. g5` is read as three moves, though it could have lost its second pair.
- A diagram may have any number of stones of each color, but a row number has to be the right one.
