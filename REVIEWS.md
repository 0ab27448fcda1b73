# Reviews

## 2027-01-07, at 04b9cd8
One bug, which is about speed. I saw no wrong answer and no panic.

### Bug: reviewing some 60-move games takes minutes
NOTES.md says that an ordinary 60-move game at depth 7 "takes seconds, not minutes", and README.md's
slowest case is about 30 seconds. Each of these should be reviewed in seconds by `hex --review`.
Run one at a time, with nothing printed until the end, they took:

**4 min 23 s** (7 s with `--depth 6`). Both players overlook a win in 6 for the last 20 moves, as
beginners do. I made it from the third game's first 39 moves, and random ones away from that threat.

    i5 c4 h7 i8 g9 g7 f10 j6 j3 b3 a10 e8 k1 i4 j4 h8 g8 e11 b11 f11 b8 d10 b9 h6 i6 j2 k2 h11 a7 g10
    d8 f9 c7 b6 c10 d11 d5 i9 a11 h4 i10 b10 j9 h3 g11 k4 k5 h9 k9 h10 c11 j8 e10 j7 k8 k10 j11 j5 k6 i7

**65 s** (3 s with `--depth 6`). This one and the next are just as they were generated, by players
who make bridges, save them and block.

    d3 i3 e1 g4 c5 k2 b7 c7 e6 e5 f2 d8 h4 h3 j2 f3 e4 f4 d7 c8 a9 h2 d6 a11 k3 b10 i4 f7 h1 j1
    g6 c10 g5 g7 h6 f9 j5 e8 c2 g8 b1 j3 j4 h9 k6 g11 b4 e11 a6 d10 a3 i10 f5 j11 i7 j8 c6 h7 i6 g10

**62 s.** On this game, `--before 40 --defences` alone takes 22 s.

    i5 c4 h7 i8 g9 g7 f10 j6 j3 b3 a10 e8 k1 i4 j4 h8 g8 e11 b11 f11 b8 d10 b9 h6 i6 j2 k2 h11 a7 g10
    d8 f9 c7 b6 c10 d11 d5 i9 a11 h9 c9 e9 k5 k8 b5 c5 a6 g6 e3 a5 e6 i1 d6 e7 d7 h1 f1 f5 f4 h3

It's rare. Of about 3,150 such games of up to 60 moves, run four at a time, half took 0.3 s or less,
8 took over 30 s, and 3 of those took over a minute.

### For the owner to decide
These are all documented, but could mislead a user.
- **Bridges that share a carrier get no line, even on the player's own turn.** After
  `f6 e7 g4 a1 h2 a2 g7 a3 e8 a4 d10 a5`, Black is joined by the ticket's wording, is to move, and
  wins by the shared cell f7. The whole answer is "Black has no forced win within 3 moves."
  `--depth 6` finds the win. This is the open question in NOTES.md.
- **A diagram that leans the other way is read as another position, with no warning.** Indent row 1
  by 10 spaces, row 2 by 9 and so on, with X on a1, b2 … k11. That's drawn as a solid chain, but the
  answer is "Nobody has won yet", with a chain of 10 bridges. It could be refused.
- **A numbered list that has lost a pair can be accepted.** `1. f6 e7 3. g5` is read as three moves.
- **After a swap, a diagram with no turn line gives the move to the wrong side.** The board of
  `c2 swap f6` is analyzed for Black, though it's White's turn. The answer does say who is to move.

### What I tried
- About 32,000 random unfinished diagrams, sparse and crowded, at depths 2 to 7, plain and with
  `--moves --defences --puzzle`. None panicked. The scripts' models in test/ accepted every line
  about bridges, and all 11,000 printed solutions.
- Timed reviews of about 3,500 generated games, and a search for mazes that slow down the line about
  bridges. The slowest maze that it found took 0.1 s.
- Odd text: huge and repeated move numbers, `1...`, SGF, results such as `1-0`, NUL, bad UTF-8,
  UTF-16, a byte-order mark, a diagram twice, the program's own output, and inputs of up to 50 MB.
- Swaps and resignations with `--review` and `--before`, `--before` at the limits of an integer, a
  folder as the file, and a full disk.

## 2027-01-07, at af3fd10
A second review of the same code, which looked where the first didn't. Two more bugs: one about
memory, and a good record that's refused. I saw no wrong analysis of a position.

### Bug: `--puzzle` and `--moves` can take over 10 GB at depth 9, on a 14-move game

    echo f7 e7 g8 e8 h9 d8 g5 g3 i4 i5 j2 c7 i10 h11 | hex --moves --depth 9

This should list its cells in modest memory. README.md warns that depth 9 is slow, but not that it
can exhaust a laptop, and solver.stet says that a long search stays at about 130 MB. Run alone, it
took **10.3 GB and 3 min 19 s** to print 18 lines. I stopped `--puzzle --depth 9` at 9.8 GB. With
`--depth 8`, `--puzzle` takes 130 MB and 2 s, and already finds 17 solutions.

These also ran alone, with `--puzzle --depth 9`:

| Game | Memory | Time |
|-|-|-|
| `f6 i9 e5 c7 d4 f3 e8 b2 c9 j4 e2 f2 a10 c1` | 7.4 GB | 142 s |
| `f7 d7 h6 k2 i4 c7 h3 g5 g2 f1 e9 h9 c10 c11` | 4.4 GB | 68 s |
| `f7 g5 e6 c11 e9 i5 c10 d8 f4 a6 e3 k8 d2 k6` | 4.4 GB | 64 s |

All four are just as they were generated: Black lays a chain of bridges, and White plays near its
ends or elsewhere. Of 6,359 such positions, I tried 102 whose solutions, of at most 8 moves, had over
3,000 lines. 12 of them took over 1 GB.

### Bug: after a diagram with White to move, a record that's numbered in pairs is refused
Take the game `1. c2 f6 2. e7 g5 3. h4`, and give its first move as a diagram:

    (echo c2 | hex | head -13; echo '1. f6 2. e7 g5 3. h4') | hex

It should be read as that game. NOTES.md says that numbers may start anywhere after a diagram and may
count pairs, and each move here has its own pair's number. The program exits with 2, and says "move
number 3 is out of step, so moves are missing or in the wrong order", though none is. `1... f6` and
`1. ... f6` are refused too. It's read rightly if the `1.` is left out, but the message doesn't say so.

### For the owner to decide
- **A solution can be far too long to read.** README.md says "thousands of lines". At `--depth 9`,
  `g6 i4 h4 e6 h7 g8 i8 i5 j9 i10 g3 d5 f2 f1 k10 j11` prints 1,172,371 lines, or 58 MB. Of 4,302 wins
  in those 6,359 positions, 221 had over 100,000 lines. At depth 7, the default for `--before`,
  `h1 i3 h4 h5 i2 g5 i4 h3 e6 e5 g3 g4 k2 j4 f3 e4 c5 c6 a7` prints 19,017.
- **After a diagram, a lost first move can swap the colors of all the rest.** In the second bug's
  command, `2. e7 g5 3. h4` is accepted, with e7 and h4 as White's. NOTES.md allows it, as a loss that
  still fits.
- **A quick puzzle can take minutes to check at depth 9,** as README.md warns. Of 101 positions up to
  five moves from a game's end, `--puzzle` took over 30 s on 9, and I stopped 4 of those at 150 s. One
  is `g5 h3 j2 i3 j3 i4 j4 j5 i5 i6 h6 h7 g7 g8 f8 e9 f9 f10 g9 e10`.

### What I tried
- Depth 9 on 1,253 positions from whole games. The model in test/ accepted all 397 printed solutions.
- 500 reviews, and 500 positions with `--puzzle --moves --defences`, at depth 6. Each was also turned
  half round, and mirrored with the colors exchanged. All three answers always agreed.
- Depth 7 on 34,632 positions, which took at most 1.5 s, and `--puzzle` and `--defences` on 3,600. Also
  reviews of 52 games of over 60 moves. The first review's bug is still there: one review took 89 s,
  and `--defences` took 47 s on one of its positions.
- About 13,000 damaged copies of five inputs: cut at every character, with a character lost or added,
  and with lines lost, doubled or joined. Those that were read as another position were valid
  records of it.
- Typing at a terminal, slow and non-blocking pipes, a FIFO, links, odd file names, closed input and
  output, escape codes, and odd spellings of options. Only `--help > /dev/full` was off: it exits with
  101, not 3.
