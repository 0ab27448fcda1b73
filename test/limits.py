#!/usr/bin/env python3
"""Checks the time and memory that the built program needs for its hardest questions."""
import math
import random

from support.board import NAMES, OPPONENT, sides
from support.model import gap_set
from support.program import run

MOST_BYTES = 1_000_000_000


def check_limits(game, *options, most_seconds=math.inf):
    """Returns what's printed, once the run has been found to be within the limits."""
    result = run(game, *options, timeout=None)
    assert result.peak_bytes < MOST_BYTES, (game, options, f"{result.peak_bytes:,} bytes")
    assert result.seconds <= most_seconds, (game, options, f"{result.seconds:.0f} s")
    return result.output


def check_long_lists():
    """Each has 107 winning moves, and most of them have a solution of many thousands of lines."""
    verdict = check_limits("f7 d7 h6 k2 i4 c7 h3 g5 g2 f1 e9 h9 c10 c11", "--puzzle", "--depth", 9)
    assert "has more than one solution. Black has 107 winning moves" in verdict
    assert "in 8 moves: g1 h1 i1 h2 i2 j2 g3 i3 h4 h5 i5 g6 g7 e8 f8 d10 e10 b11 d11\n" in verdict

    moves = check_limits("f7 e7 g8 e8 h9 d8 g5 g3 i4 i5 j2 c7 i10 h11", "--moves", "--depth", 9)
    assert "Black has 107 winning moves" in moves
    assert "in 8 moves: j1 k1 i3 j3 h4 h5 f6 g6 g7 f8 h8 g9 f10 g10 h10 g11 i11\n" in moves


def loose_chain(rng):
    """Black spreads seven stones down the board, which makes for wins with many variations."""
    played, column = [], rng.randrange(6, 10)
    for row in sorted(rng.sample(range(1, 10), 7)):
        column += rng.choice([-1, -1, 0, 1])
        played.append(NAMES[11 * row + min(max(column, 0), 10)])
    white = rng.sample([cell for cell in NAMES if cell not in played], 7)
    return [cell for pair in zip(played, white) for cell in pair]


# Black has most of a chain of bridges, and White has played near its ends.
BRIDGED_GAMES = [
    "f6 i9 e5 c7 d4 f3 e8 b2 c9 j4 e2 f2 a10 c1",
    "f7 g5 e6 c11 e9 i5 c10 d8 f4 a6 e3 k8 d2 k6",
    "g6 i4 h4 e6 h7 g8 i8 i5 j9 i10 g3 d5 f2 f1 k10 j11",
]


def bridged_game(rng):
    """Returns one of those games, with two of White's stones put somewhere else."""
    played = rng.choice(BRIDGED_GAMES).split()
    for at in rng.sample(range(1, len(played), 2), 2):
        played[at] = rng.choice([cell for cell in NAMES if cell not in played])
    return played


def check_deep_questions(played):
    check_limits(played, "--moves", "--puzzle", "--defences", "--depth", 9)
    check_limits(played, "--review", "--depth", 9)


# In each, a threat is overlooked for many moves, and few of the defences against it hold.
SLOW_GAMES = [
    "d3 i3 e1 g4 c5 k2 b7 c7 e6 e5 f2 d8 h4 h3 j2 f3 e4 f4 d7 c8 "
    "a9 h2 d6 a11 k3 b10 i4 f7 h1 j1 g6 c10 g5 g7 h6 f9 j5 e8 c2 g8 "
    "b1 j3 j4 h9 k6 g11 b4 e11 a6 d10 a3 i10 f5 j11 i7 j8 c6 h7 i6 g10",
    "i5 c4 h7 i8 g9 g7 f10 j6 j3 b3 a10 e8 k1 i4 j4 h8 g8 e11 b11 f11 "
    "b8 d10 b9 h6 i6 j2 k2 h11 a7 g10 d8 f9 c7 b6 c10 d11 d5 i9 a11 h4 "
    "i10 b10 j9 h3 g11 k4 k5 h9 k9 h10 c11 j8 e10 j7 k8 k10 j11 j5 k6 i7",
]


def review(game):
    return check_limits(game, "--review", most_seconds=30)


def check_slow_games():
    first, second = SLOW_GAMES
    lines = review(first).splitlines()
    assert "  45. Black k6 (loses in 5), best: h8 j8 (loses in 7)" in lines
    assert lines[-1] == "White has a forced win from move 51 on."
    assert check_limits(first, "--before", 46, "--puzzle", "--depth", 5).endswith(
        "The puzzle is sound: j8 is the only first move that wins within 5 moves.\n"
    )

    lines = review(second).splitlines()
    assert "  42. White b10 (loses in 6), best: e1 e2 e3 e4 c6 d6 (undecided)" in lines
    assert lines[-1] == "Black has a forced win from move 60 on."
    assert check_limits(second, "--review", "--depth", 4).endswith(
        "Mistakes, looking 4 moves ahead:\n"
        "  19. Black b11 (undecided), best: f11 (wins in 3)\n"
        "The game is undecided at that depth.\n"
    )


def overlooked_threat(rng):
    """Returns 60 moves that begin as a slow game does, and go on away from either side's route."""
    played = rng.choice(SLOW_GAMES).split()[: rng.randrange(36, 48)]
    while len(played) < 60:
        player, own, theirs = sides(played)
        gaps = [gap_set(player, own, theirs, 9), gap_set(OPPONENT[player], theirs, own, 9)]
        avoided = {*played, *(cell for cells in gaps for cell in cells or ())}
        played.append(rng.choice([cell for cell in NAMES if cell not in avoided]))
    return played


def check_long_record():
    """Keeping every word of these 30 MB would take 800 MB."""
    result = run("1. " * 10_000_000 + "f6")
    assert result.output == run("f6").output
    assert result.peak_bytes < 270_000_000, f"{result.peak_bytes:,} bytes"


if __name__ == "__main__":
    check_long_record()
    for seed in range(20):
        review(overlooked_threat(random.Random(seed)))
    check_slow_games()
    check_long_lists()
    for seed in range(6):
        check_deep_questions(bridged_game(random.Random(seed)))
        check_deep_questions(loose_chain(random.Random(seed)))
