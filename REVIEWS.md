# Reviews

## 2027-01-07, at 04b9cd8
One bug, which is about speed. I saw no wrong answer and no panic.

### Bug: reviewing some 60-move games takes minutes
NOTES.md says that an ordinary 60-move game at depth 7 "takes seconds, not minutes", and README.md's
slowest case is about 30 seconds. Each of these should be reviewed in seconds by `hex --review`.
Run one at a time, with nothing printed until the end, they took:

**4 min 23 s** (7 s with `--depth 6`). Both players overlook a win in 6 for the last 20 moves, as
beginners do. I made it from the third game's first 39 moves, and random ones away from that threat.

    i5 c4 h7 i8 g9 g7 f10 j6 j3 b3 a10 e8 k1 i4 j4 h8 g8 e11 b11 f11 b8 d10 b9 h6 i6 j2 k2 h11 a7 g10
    d8 f9 c7 b6 c10 d11 d5 i9 a11 h4 i10 b10 j9 h3 g11 k4 k5 h9 k9 h10 c11 j8 e10 j7 k8 k10 j11 j5 k6 i7

**65 s** (3 s with `--depth 6`). This one and the next are just as they were generated, by players
who make bridges, save them and block.

    d3 i3 e1 g4 c5 k2 b7 c7 e6 e5 f2 d8 h4 h3 j2 f3 e4 f4 d7 c8 a9 h2 d6 a11 k3 b10 i4 f7 h1 j1
    g6 c10 g5 g7 h6 f9 j5 e8 c2 g8 b1 j3 j4 h9 k6 g11 b4 e11 a6 d10 a3 i10 f5 j11 i7 j8 c6 h7 i6 g10

**62 s.** On this game, `--before 40 --defences` alone takes 22 s.

    i5 c4 h7 i8 g9 g7 f10 j6 j3 b3 a10 e8 k1 i4 j4 h8 g8 e11 b11 f11 b8 d10 b9 h6 i6 j2 k2 h11 a7 g10
    d8 f9 c7 b6 c10 d11 d5 i9 a11 h9 c9 e9 k5 k8 b5 c5 a6 g6 e3 a5 e6 i1 d6 e7 d7 h1 f1 f5 f4 h3

It's rare. Of about 3,150 such games of up to 60 moves, run four at a time, half took 0.3 s or less,
8 took over 30 s, and 3 of those took over a minute.

### For the owner to decide
These are all documented, but could mislead a user.
- **Bridges that share a carrier get no line, even on the player's own turn.** After
  `f6 e7 g4 a1 h2 a2 g7 a3 e8 a4 d10 a5`, Black is joined by the ticket's wording, is to move, and
  wins by the shared cell f7. The whole answer is "Black has no forced win within 3 moves."
  `--depth 6` finds the win. This is the open question in NOTES.md.
- **A diagram that leans the other way is read as another position, with no warning.** Indent row 1
  by 10 spaces, row 2 by 9 and so on, with X on a1, b2 … k11. That's drawn as a solid chain, but the
  answer is "Nobody has won yet", with a chain of 10 bridges. It could be refused.
- **A numbered list that has lost a pair can be accepted.** `1. f6 e7 3. g5` is read as three moves.
- **After a swap, a diagram with no turn line gives the move to the wrong side.** The board of
  `c2 swap f6` is analyzed for Black, though it's White's turn. The answer does say who is to move.

### What I tried
- About 32,000 random unfinished diagrams, sparse and crowded, at depths 2 to 7, plain and with
  `--moves --defences --puzzle`. None panicked. The scripts' models in test/ accepted every line
  about bridges, and all 11,000 printed solutions.
- Timed reviews of about 3,500 generated games, and a search for mazes that slow down the line about
  bridges. The slowest maze that it found took 0.1 s.
- Odd text: huge and repeated move numbers, `1...`, SGF, results such as `1-0`, NUL, bad UTF-8,
  UTF-16, a byte-order mark, a diagram twice, the program's own output, and inputs of up to 50 MB.
- Swaps and resignations with `--review` and `--before`, `--before` at the limits of an integer, a
  folder as the file, and a full disk.
