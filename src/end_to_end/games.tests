// The games and boards that the tests of several features share.

pub const finished_game = "a1 k1 a2 k2 a3 k3 a4 k4 a5 k5 a6 k6 a7 k7 a8 k8 a9 k9 a10 k10 a11"

// Black wins, after mistakes by both sides.
pub const swapped_game =
  "i9 swap j9 k8 j8 g5 j4 b6 j2 i6 j6 a5 j3 a8 j5 g8 j7 j1 e8 i8 k1 i10 k9 k10 "
    + "j10 h7 e9 i11 j11"

// It's numbered in pairs, and has 23 moves.
pub const resigned_game = """
  1. j3 j6
  2. d10 h3
  3. d8 e6
  4. j2 h5
  5. i6 i5
  6. j5 j4
  7. f4 g5
  8. d6 d7
  9. c8 c7
  10. b7 b8
  11. f5 f6
  12. resign
  """

// White wins in 3, by two bridges.
pub const two_bridges = """
  . . . . . . . . . . .
   . . . . . . . . . . .
    . . . . . . . . . . X
     . . . . . . X . X X .
      . . . X . O X O X X X
       X O . O O O O O O X .
        . . . X . X . X O O O
         . . . . X . . O X . .
          . . . . . . . O . . .
           . . . . O . . . . . .
            . . . . . . . . . . .
  White to move
  """

// Black wins in 4, by a threat that isn't a bridge.
pub const two_threats = """
  . . . . . . . . O X .
   . . . . . . . O X . .
    . . . . X O O X . . .
     . . . O X O X . . . .
      . . . X O . . . . . .
       . . . X O X O . . . .
        . . . X O O X . . . .
         . . O X . . . . . . .
          . . X O . . . . . . .
           . . X . . . . . . . .
            . . O . . . . . . . .
  """
