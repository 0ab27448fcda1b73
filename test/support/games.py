"""Games that several scripts use."""
import random

from .board import AROUND, NAMES, OPPONENT, sides
from .model import gap_set

# Unfinished games, each with a depth that the model can search it to.
GAMES = [
    (4, "f6 f4 g4 g3 h3 h2 i2 i1 j1 f7 c10 e7 d7 c8 d8 e6 d6 e5 g7 g6 d5 d9 c9 d4 e4 f3 e3 c11"),
    (3, "f6 f4 g4 g3 h3 h2 i2 i1 j1 f7 c10 e7 d7 c8 d8 e6 d6 e5 g7 g6 d5 d9 c9 d4 e4 f3 e3 c11 "
        "b11"),
    (3, "e8 e10 h7 f5 i4 h5 k3 e6 j4 f6 i5 h6 j5 i6 k5 k7 j6 i7 i8 h8 g5 h9 g4 j7 f7 g6 d7 b6 "
        "d5 d6 a6"),
    (3, "e7 g5 f6 f4 h3 f5 h5 h4 i3 d8 e6 i4 e4 e5 d5 d6 c6 b8 c7 a8 c9 c8 d7 f3 e8 g6 e9 d3 e3 "
        "f2 e2 d10 e10 f1 a1"),
    (4, "d5 d6 h6 h4 c6 b9 c8 c7 b8 a9 b7 c9 d7 e7 e6 g4 j3 c10 d8 d9 e8 f8 f9 g7 g8 i6 j4 j5 "
        "h7 e9 g6 f10 e11 e10 i7 h10 i9 i8 j8 g10 j7"),
    (4, "f6 f7 e7 e8 d8 d9 c10 c9 a10 g6 h4 b9 g5 h5 i3 i4 a9 b8 c7"),
    (3, "g6 f10 c10 i4 f5 f6 h4 f7 g5 d9 h7 h8 c9 d8 c11 k1 c8 h1 i1 e6 d7 e5 d5 h2 e3 c6 e4 c7 "
        "i2 i3 h3 g7"),
    (3, "g6 f10 c10 i4 f5 f6 h4 f7 g5 d9 h7 h8 c9 d8 c11 k1 c8 h1 i1 e6 d7 e5 d5 h2 e3 c6 e4 c7 "
        "i2 i3 h3 g7 a1"),
    (4, "e6 e8 c8 b9 c9 e3 h2 g3 i2 h3 f3 e5 f4 f5 c6 d5 f6 g4 i3 h4 h5 i4 g5 j3 c5 d4 c4 c3 d3 "
        "c7 d6 e2 e1"),
    (4, "h6 f8 i6 h7 h8 j6 k4 g8 g9 e9 i7 j5 j3 h5 g7 e10 i5 j4 g6 i4 f5 k6 g10 h4 f3 f6 g5 e5"),
    (4, "f6 e7 f7 f5 g4 g5 e5 e6 d6 c7 d7 d8 c9 c8 h4 h5 b7 a8 f4 b8 i4"),
]


def random_game(seed):
    """Yields each position of a game in which both sides play on or beside a shortest route."""
    rng = random.Random(seed)
    played = rng.sample(NAMES, 6)
    while True:
        player, own, theirs = sides(played)
        gaps = [gap_set(player, own, theirs, 121), gap_set(OPPONENT[player], theirs, own, 121)]
        if not all(gaps):
            return
        yield played
        cell = rng.choice(rng.choice(gaps))
        played = played + [rng.choice([c for c in [cell, *AROUND[cell]] if c not in played])]
