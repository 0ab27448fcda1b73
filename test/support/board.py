"""The board, with each cell known by its name."""
import re

NAMES = [f"{column}{row}" for row in range(1, 12) for column in "abcdefghijk"]
STEPS = [(-1, 0), (-1, 1), (0, -1), (0, 1), (1, -1), (1, 0)]
AROUND = {
    NAMES[11 * r + c]: [
        NAMES[11 * (r + down) + c + across]
        for down, across in STEPS
        if 0 <= r + down < 11 and 0 <= c + across < 11
    ]
    for r in range(11)
    for c in range(11)
}
EDGES = {"Black": (NAMES[:11], NAMES[110:]), "White": (NAMES[::11], NAMES[10::11])}
OPPONENT = {"Black": "White", "White": "Black"}


def empty_cells(own, theirs):
    return [cell for cell in NAMES if cell not in own and cell not in theirs]


def cells_in(text):
    return set(re.findall(r"\b[a-k]\d+\b", text))


def sides(played):
    """Returns the player to move, their stones and their opponent's."""
    return ["Black", "White"][len(played) % 2], frozenset(played[-2::-2]), frozenset(played[-1::-2])
