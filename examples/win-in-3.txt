# Black to play and win in three moves.
  a b c d e f g h i j k
 1 . . . . . . . O X . O
  2 . . . . . . . O X . .
   3 . . . . X . . X O . .
    4 . . . . X . . X O . .
     5 . . . X O X X . . . .
      6 . . O . O O X . . . .
       7 . . O X . O O X . . .
        8 . . X O . . . O . . .
         9 . . X O . . . . . . .
         10 . . X . . O . . . . .
          11 . . X . . . . . . . .
Black to move
