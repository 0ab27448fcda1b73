#!/usr/bin/env python3
"""Reads printed solutions of every length, and checks that the words themselves win.

The proved check sees a plan, but the user sees this text. answers.py plays short solutions out a
defence at a time. These are too long for that, so each line is checked once, with the defender
holding every cell that could have led to it.
"""
import collections
import itertools
import random
import re

from support.board import AROUND, EDGES, OPPONENT, empty_cells, sides
from support.games import random_game
from support.model import gap_set
from support.program import run

CELL = r"[a-k]\d+"
EDGE_CELLS = {
    f"the {name} edge": cells
    for name, cells in zip(["top", "bottom", "left", "right"], EDGES["Black"] + EDGES["White"])
}
Line = collections.namedtuple("Line", "defences move bridges connects below")


def read_lines(text, player):
    """Returns the first line, with the others below it. Every word has to be understood."""
    pattern = (
        rf"((?:  )*)(?:if {OPPONENT[player]} (elsewhere|{CELL}(?: {CELL})*): )?{player} ({CELL})"
        rf"(?:( connects)|, then fills((?: {CELL}/{CELL})+))?"
    )
    path = []
    for line in text.split("\n"):
        indent, defences, move, connects, bridges = re.fullmatch(pattern, line).groups("")
        level = len(indent) // 2
        assert level <= len(path) and (level == 0) == (not path) == (not defences), line
        carriers = [frozenset(bridge.split("/")) for bridge in bridges.split()]
        path[level:] = [Line(defences.split(), move, carriers, bool(connects), [])]
        if level > 0:
            path[-2].below.append(path[-1])
    return path[0]


def read_bridge_list(text):
    """Returns the two ends of each bridge, by its carriers."""
    heading, *lines = text.splitlines()
    assert heading.startswith("Bridges relied on" if lines else "It relies on no bridges.")
    ends = {}
    for line in lines:
        pattern = rf"  ({CELL})/({CELL}) joins ({CELL}) to (.+)"
        first, second, stone, far_end = re.fullmatch(pattern, line).groups()
        assert ends.setdefault(frozenset([first, second]), (stone, far_end)) == (stone, far_end)
    assert len(ends) == len(lines)
    return ends


def check_bridge(carriers, ends, player, own):
    stone, far_end = ends
    if far_end in EDGE_CELLS:
        beside_far_end = EDGE_CELLS[far_end]
        assert beside_far_end in EDGES[player]
    else:
        beside_far_end = AROUND[far_end]
        assert far_end in own
    assert stone in own and set(AROUND[stone]) & set(beside_far_end) == carriers


def check_line(line, player, own, free, moves, ends):
    """Only the `free` cells are sure to be empty. Returns the bridges that the line relies on."""
    assert moves > 0 and line.move in free
    own, free = own | {line.move}, free - {line.move}
    assert line.connects or line.bridges or line.below
    used = set(line.bridges)

    if line.connects or line.bridges:
        carriers = set().union(*line.bridges)
        assert carriers <= free and len(carriers) == 2 * len(line.bridges) <= 2 * (moves - 1)
        for bridge in line.bridges:
            check_bridge(bridge, ends[bridge], player, own)
        for filling in itertools.product(*line.bridges):
            assert gap_set(player, own.union(filling), (), 0) == ()

    if line.below:
        *replies, otherwise = line.below
        listed = [cell for reply in replies for cell in reply.defences]
        assert otherwise.defences == ["elsewhere"]
        assert len(listed) == len(set(listed)) and free.issuperset(listed)
        for reply in replies:
            used |= check_line(reply, player, own, free.difference(reply.defences), moves - 1, ends)
        used |= check_line(otherwise, player, own, free.intersection(listed), moves - 1, ends)
    return used


def check(played, depth):
    """Returns the length of the win that's printed, or None."""
    player, own, theirs = sides(played)
    output = run(played, "--depth", depth).answer()
    if output == f"{player} has no forced win within {depth} moves.\n":
        return None

    headline, tree, bridge_list = output.split("\n\n")
    pattern = rf"{player} wins in (\d) moves?, starting with ({CELL})\."
    moves, first_move = re.fullmatch(pattern, headline).groups()
    first, ends = read_lines(tree, player), read_bridge_list(bridge_list)
    assert first.move == first_move and bool(first.below) == (moves != "1")
    free = frozenset(empty_cells(own, theirs))
    assert check_line(first, player, own, free, int(moves), ends) == set(ends)
    return int(moves)


# Wins in 8 and 9 for each side. A search that deep can take a minute, and these are quick ones.
DEEPEST = [
    "e1 d4 b9 j9 h2 e6 a11 c3 j8 c7 e3 e4 a10 d7 g6 b8 h4 f5 f8 j1",
    "d7 e10 e4 b8 d1 c8 d6 a11 c3 j1 d3 c10 d8 h11 e9 j8 c5 b10 c4 d11 e11",
    "g6 g7 f8 f7 i6 h7 i7 j5 i5 h8 i8 i9 h9 j4 i4 g10",
    "i3 j7 d7 f2 d5 h11 k8 j9 e5 d11 i9 b11 g1 e11 f11 c11 g9 a11 f10 f9 h8 j5 k5 h7 f8",
]

if __name__ == "__main__":
    cases = [(played, 7) for seed in range(12) for played in random_game(seed)]
    cases += [(game.split(), 9) for game in DEEPEST]
    lengths = set()
    for played, depth in cases:
        try:
            lengths.add(check(played, depth))
        except Exception as error:
            raise AssertionError(f"--depth {depth}: {' '.join(played)}") from error
    assert lengths == {None, *range(1, 10)}, lengths
