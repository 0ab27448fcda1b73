#!/usr/bin/env python3
"""Checks printed solutions, lists and puzzle verdicts against the player in support/model.py.

The Stet tests' model needs a nearly full board. These positions are open, as real ones are.
"""
import re

from support.board import OPPONENT, cells_in, empty_cells, sides
from support.games import GAMES
from support.model import gap_set, holds, wins
from support.program import run


def read_tree(output):
    """Returns the printed solution as (move, bridges, replies by defence)."""
    path = []
    pattern = r"^( *)(?:if \w+ ([\w ]+): )?(?:Black|White) ([a-k]\d+)(.*)$"
    for indent, defences, move, rest in re.findall(pattern, output, re.M):
        node = (move, re.findall(r"(\w+)/(\w+)", rest), {})
        path[len(indent) // 2 :] = [node]
        for defence in defences.split():
            path[-2][2][defence] = node
    return path[0]


def play_out(node, player, own, theirs, moves):
    """Follows the printed solution against every legal defence."""
    move, bridges, replies = node
    assert moves > 0 and move not in own | theirs
    own |= {move}
    assert not any(cell in own | theirs for bridge in bridges for cell in bridge)
    if not bridges and not replies:
        assert gap_set(player, own, theirs, 0) == ()
        return
    for defence in empty_cells(own, theirs):
        reply = replies.get(defence) or replies.get("elsewhere")
        if reply is None:
            bridge = next((each for each in bridges if defence in each), bridges[0])
            rest = [each for each in bridges if each != bridge]
            reply = (bridge[bridge[0] == defence], rest, {})
        play_out(reply, player, own, theirs | {defence}, moves - 1)


def check(game, depth):
    player, own, theirs = sides(game.split())
    lengths = range(1, depth + 1)
    empty = empty_cells(own, theirs)

    expected = {}
    for cell in empty:
        for moves in lengths:
            if holds(player, own | {cell}, theirs, moves - 1):
                expected.setdefault(moves, set()).add(cell)
                break
    listed = re.findall(r"  in (\d) moves?: (.*)", run(game, "--depth", depth, "--moves").answer())
    assert {int(moves): cells_in(cells) for moves, cells in listed} == expected, game

    first_moves = set().union(*expected.values())
    puzzle = run(game, "--depth", depth, "--puzzle")
    assert puzzle.exit_code == int(len(first_moves) != 1), game
    verdict = puzzle.answer()
    opening = {0: "has no solution", 1: "is sound"}.get(len(first_moves), "has more than one")
    assert verdict.startswith(f"The puzzle {opening}") and cells_in(verdict) == first_moves, game

    solution = run(game, "--depth", depth).answer()
    defences = run(game, "--depth", depth, "--defences").answer()
    if not expected:
        assert "no forced win" in solution, game
        check_defences(defences, game, depth)
        return

    quickest = min(expected)
    assert solution.startswith(f"{player} wins in {quickest} "), game
    play_out(read_tree(solution), player, own, theirs, quickest)
    sections = re.findall(r"starting with (\w+)\.\n((?:.+\n)*)", defences)
    assert sorted(move for move, _ in sections) == sorted(expected[quickest]), game
    for move, section in sections:
        if quickest > 1:
            check_defences(section, f"{game} {move}", depth)


def check_defences(text, game, depth):
    player, own, theirs = sides(game.split())
    empty = empty_cells(own, theirs)

    def length_after(cell):
        beaten = (n for n in range(1, depth + 1) if wins(OPPONENT[player], theirs, own | {cell}, n))
        return next(beaten, depth + 1)

    most = max(map(length_after, empty))
    shown = set(empty) if text.startswith("Whatever") else cells_in(text)
    assert shown == {cell for cell in empty if length_after(cell) == most}, game
    assert (f"then needs {most} " in text) == (most <= depth), game


if __name__ == "__main__":
    for depth, game in GAMES:
        check(game, depth)
