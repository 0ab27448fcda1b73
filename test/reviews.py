#!/usr/bin/env python3
"""Checks whole printed reviews, against the model and against what --before says."""
import re

from support.board import NAMES, OPPONENT, cells_in, empty_cells, sides
from support.games import GAMES
from support.model import holds, wins
from support.program import run

UNDECIDED = "undecided"
BEST_FIRST = [
    *(f"wins in {moves}" for moves in range(1, 10)),
    UNDECIDED,
    *(f"loses in {moves}" for moves in range(9, 0, -1)),
]


def write_review(played, depth, judge):
    """`judge` returns a stone's grade, the best grade and its cells, given the stone's index."""
    mistakes, favored = "", []
    for at, move in enumerate(played):
        player = sides(played[:at])[0]
        grade, best, cells = judge(at)
        favored.append({"wins": player, "loses": OPPONENT[player]}.get(grade.split()[0]))
        if BEST_FIRST.index(best) < BEST_FIRST.index(grade):
            names = " ".join(cell for cell in NAMES if cell in cells)
            mistakes += f"  {at + 1}. {player} {move} ({grade}), best: {names} ({best})\n"

    looking = f"looking {depth} moves ahead"
    text = f"Mistakes, {looking}:\n{mistakes}" if mistakes else f"No mistakes, {looking}.\n"
    if favored[-1] is None:
        return text + "The game is undecided at that depth.\n"
    since = min(at for at in range(len(played)) if set(favored[at:]) == {favored[-1]})
    return text + f"{favored[-1]} has a forced win from move {since + 1} on.\n"


def check_with_model(played, depth):
    def grade(cell, player, own, theirs):
        for moves in range(1, depth + 1):
            if holds(player, own | {cell}, theirs, moves - 1):
                return f"wins in {moves}"
            if wins(OPPONENT[player], theirs, own | {cell}, moves):
                return f"loses in {moves}"
        return UNDECIDED

    def judge(at):
        player, own, theirs = sides(played[:at])
        grades = {cell: grade(cell, player, own, theirs) for cell in empty_cells(own, theirs)}
        best = min(grades.values(), key=BEST_FIRST.index)
        return grades[played[at]], best, [cell for cell in grades if grades[cell] == best]

    review = run(played, "--review", "-d", depth).answer()
    assert review == write_review(played, depth, judge), played


def check_with_before(played):
    """Both options are left at their default depth."""

    def judge(at):
        before = run(played, "--before", at + 1, "--moves").answer()
        listed = re.findall(r"  in (\d) moves?: (.*)", before)
        winning = [(f"wins in {moves}", cells_in(cells)) for moves, cells in listed]
        grade = next((grade for grade, cells in winning if played[at] in cells), None)
        if grade is None:
            after = run(played + ["resign"], "--before", at + 2).answer()
            loss = re.match(r"\w+ wins in (\d)", after)
            grade = f"loses in {loss[1]}" if loss else UNDECIDED
        if winning:
            return grade, *winning[0]

        defences = run(played, "--before", at + 1, "--defences").answer()
        delay = re.search(r"then needs (\d)", defences)
        return grade, f"loses in {delay[1]}" if delay else UNDECIDED, cells_in(defences)

    assert run(played, "--review").answer() == write_review(played, 7, judge), played


# An ordinary game of 60 moves, with mistakes by both sides.
WHOLE_GAME = """
    i3 d1 g9 g6 i5 d6 k1 a2 h7 e7 f11 i4 j3 j4 h5 h4 g5 g4 g3 f5 j11 j7 a8 f2 c5 a7 k4 j5 b7 c9
    b9 b10 d8 e8 d9 c8 j6 k3 h2 i6 e6 e5 f6 c1 b2 h3 k5 k11 k7 f8 a11 a10 k9 g7 a4 e2 d2 b4 c7 d7
"""

if __name__ == "__main__":
    for _, game in GAMES[2:4]:
        check_with_model(game.split(), 3)
    check_with_model(WHOLE_GAME.split(), 2)
    check_with_before(WHOLE_GAME.split())
