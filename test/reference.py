#!/usr/bin/env python3
"""Checks what the built program prints against a plain player of Hex that shares no code with it.

The Stet tests' model needs a nearly full board. These positions are open, as real ones are.
"""
import functools
import re

from support.program import run

NAMES = [f"{column}{row}" for row in range(1, 12) for column in "abcdefghijk"]
STEPS = [(-1, 0), (-1, 1), (0, -1), (0, 1), (1, -1), (1, 0)]
AROUND = {
    NAMES[11 * r + c]: [
        NAMES[11 * (r + down) + c + across]
        for down, across in STEPS
        if 0 <= r + down < 11 and 0 <= c + across < 11
    ]
    for r in range(11)
    for c in range(11)
}
EDGES = {"Black": (NAMES[:11], NAMES[110:]), "White": (NAMES[::11], NAMES[10::11])}
OPPONENT = {"Black": "White", "White": "Black"}


def route(player, own, theirs, limit):
    """Returns the empty cells of a route across the board that has at most `limit`, or None."""
    first, last = EDGES[player]
    seen, pending = set(theirs), [(cell, ()) for cell in first]
    for _ in range(limit + 1):
        dearer = []
        while pending:
            cell, used = pending.pop()
            if cell in seen:
                continue
            if cell not in own and cell not in used:
                dearer.append((cell, used + (cell,)))
                continue
            if cell in last:
                return used
            seen.add(cell)
            pending += [(other, used) for other in AROUND[cell]]
        pending = dearer
    return None


def empty_cells(own, theirs):
    return [cell for cell in NAMES if cell not in own and cell not in theirs]


@functools.cache
def wins(player, own, theirs, moves):
    """The player is to move. Every cell is tried, though those on a route go first."""
    cells = route(player, own, theirs, moves)
    return cells is not None and any(
        holds(player, own | {cell}, theirs, moves - 1)
        for cell in [*cells, *empty_cells(own, theirs)]
    )


@functools.cache
def holds(player, own, theirs, moves):
    """The same, with the opponent to move."""
    cells = route(player, own, theirs, moves)
    if cells is None or cells == ():
        return cells == ()
    return all(
        wins(player, own, theirs | {cell}, moves) for cell in [*cells, *empty_cells(own, theirs)]
    )


def read_tree(output):
    """Returns the printed solution as (move, bridges, replies by defence)."""
    path = []
    pattern = r"^( *)(?:if \w+ ([\w ]+): )?(?:Black|White) ([a-k]\d+)(.*)$"
    for indent, defences, move, rest in re.findall(pattern, output, re.M):
        node = (move, re.findall(r"(\w+)/(\w+)", rest), {})
        path[len(indent) // 2 :] = [node]
        for defence in defences.split():
            path[-2][2][defence] = node
    return path[0]


def play_out(node, player, own, theirs, moves):
    """Follows the printed solution against every legal defence."""
    move, bridges, replies = node
    assert moves > 0 and move not in own | theirs
    own |= {move}
    assert not any(cell in own | theirs for bridge in bridges for cell in bridge)
    if not bridges and not replies:
        assert route(player, own, theirs, 0) == ()
        return
    for defence in empty_cells(own, theirs):
        reply = replies.get(defence) or replies.get("elsewhere")
        if reply is None:
            bridge = next((each for each in bridges if defence in each), bridges[0])
            rest = [each for each in bridges if each != bridge]
            reply = (bridge[bridge[0] == defence], rest, {})
        play_out(reply, player, own, theirs | {defence}, moves - 1)


def cells_in(text):
    return set(re.findall(r"\b[a-k]\d+\b", text))


def sides(played):
    """Returns the player to move, their stones and their opponent's."""
    return ["Black", "White"][len(played) % 2], frozenset(played[-2::-2]), frozenset(played[-1::-2])


def check(game, depth):
    player, own, theirs = sides(game.split())
    lengths = range(1, depth + 1)
    empty = empty_cells(own, theirs)

    expected = {}
    for cell in empty:
        for moves in lengths:
            if holds(player, own | {cell}, theirs, moves - 1):
                expected.setdefault(moves, set()).add(cell)
                break
    listed = re.findall(r"  in (\d) moves?: (.*)", run(game, "--depth", depth, "--moves").answer())
    assert {int(moves): cells_in(cells) for moves, cells in listed} == expected, game

    first_moves = set().union(*expected.values())
    puzzle = run(game, "--depth", depth, "--puzzle")
    assert puzzle.exit_code == int(len(first_moves) != 1), game
    verdict = puzzle.answer()
    opening = {0: "has no solution", 1: "is sound"}.get(len(first_moves), "has more than one")
    assert verdict.startswith(f"The puzzle {opening}") and cells_in(verdict) == first_moves, game

    solution = run(game, "--depth", depth).answer()
    defences = run(game, "--depth", depth, "--defences").answer()
    if not expected:
        assert "no forced win" in solution, game
        check_defences(defences, game, depth)
        return

    quickest = min(expected)
    assert solution.startswith(f"{player} wins in {quickest} "), game
    play_out(read_tree(solution), player, own, theirs, quickest)
    sections = re.findall(r"starting with (\w+)\.\n((?:.+\n)*)", defences)
    assert sorted(move for move, _ in sections) == sorted(expected[quickest]), game
    for move, section in sections:
        if quickest > 1:
            check_defences(section, f"{game} {move}", depth)


def check_defences(text, game, depth):
    player, own, theirs = sides(game.split())
    empty = empty_cells(own, theirs)

    def length_after(cell):
        beaten = (n for n in range(1, depth + 1) if wins(OPPONENT[player], theirs, own | {cell}, n))
        return next(beaten, depth + 1)

    most = max(map(length_after, empty))
    shown = set(empty) if text.startswith("Whatever") else cells_in(text)
    assert shown == {cell for cell in empty if length_after(cell) == most}, game
    assert (f"then needs {most} " in text) == (most <= depth), game


GAMES = [
    (4, "f6 f4 g4 g3 h3 h2 i2 i1 j1 f7 c10 e7 d7 c8 d8 e6 d6 e5 g7 g6 d5 d9 c9 d4 e4 f3 e3 c11"),
    (3, "f6 f4 g4 g3 h3 h2 i2 i1 j1 f7 c10 e7 d7 c8 d8 e6 d6 e5 g7 g6 d5 d9 c9 d4 e4 f3 e3 c11 "
        "b11"),
    (3, "e8 e10 h7 f5 i4 h5 k3 e6 j4 f6 i5 h6 j5 i6 k5 k7 j6 i7 i8 h8 g5 h9 g4 j7 f7 g6 d7 b6 "
        "d5 d6 a6"),
    (3, "e7 g5 f6 f4 h3 f5 h5 h4 i3 d8 e6 i4 e4 e5 d5 d6 c6 b8 c7 a8 c9 c8 d7 f3 e8 g6 e9 d3 e3 "
        "f2 e2 d10 e10 f1 a1"),
    (4, "d5 d6 h6 h4 c6 b9 c8 c7 b8 a9 b7 c9 d7 e7 e6 g4 j3 c10 d8 d9 e8 f8 f9 g7 g8 i6 j4 j5 "
        "h7 e9 g6 f10 e11 e10 i7 h10 i9 i8 j8 g10 j7"),
    (4, "f6 f7 e7 e8 d8 d9 c10 c9 a10 g6 h4 b9 g5 h5 i3 i4 a9 b8 c7"),
    (3, "g6 f10 c10 i4 f5 f6 h4 f7 g5 d9 h7 h8 c9 d8 c11 k1 c8 h1 i1 e6 d7 e5 d5 h2 e3 c6 e4 c7 "
        "i2 i3 h3 g7"),
    (3, "g6 f10 c10 i4 f5 f6 h4 f7 g5 d9 h7 h8 c9 d8 c11 k1 c8 h1 i1 e6 d7 e5 d5 h2 e3 c6 e4 c7 "
        "i2 i3 h3 g7 a1"),
    (4, "e6 e8 c8 b9 c9 e3 h2 g3 i2 h3 f3 e5 f4 f5 c6 d5 f6 g4 i3 h4 h5 i4 g5 j3 c5 d4 c4 c3 d3 "
        "c7 d6 e2 e1"),
    (4, "h6 f8 i6 h7 h8 j6 k4 g8 g9 e9 i7 j5 j3 h5 g7 e10 i5 j4 g6 i4 f5 k6 g10 h4 f3 f6 g5 e5"),
    (4, "f6 e7 f7 f5 g4 g5 e5 e6 d6 c7 d7 d8 c9 c8 h4 h5 b7 a8 f4 b8 i4"),
]

if __name__ == "__main__":
    for depth, game in GAMES:
        check(game, depth)
