"""A plain player of Hex, which shares no code with the program."""
import functools

from .board import AROUND, EDGES, empty_cells


def gap_set(player, own, theirs, limit):
    """Returns the empty cells of a route across the board that has at most `limit`, or None."""
    first, last = EDGES[player]
    seen, pending = set(theirs), [(cell, ()) for cell in first]
    for _ in range(limit + 1):
        dearer = []
        while pending:
            cell, used = pending.pop()
            if cell in seen:
                continue
            if cell not in own and cell not in used:
                dearer.append((cell, used + (cell,)))
                continue
            if cell in last:
                return used
            seen.add(cell)
            pending += [(other, used) for other in AROUND[cell]]
        pending = dearer
    return None


@functools.cache
def wins(player, own, theirs, moves):
    """The player is to move. Every cell is tried, though those on a route go first."""
    cells = gap_set(player, own, theirs, moves)
    return cells is not None and any(
        holds(player, own | {cell}, theirs, moves - 1)
        for cell in [*cells, *empty_cells(own, theirs)]
    )


@functools.cache
def holds(player, own, theirs, moves):
    """The same, with the opponent to move."""
    cells = gap_set(player, own, theirs, moves)
    if cells is None or cells == ():
        return cells == ()
    return all(
        wins(player, own, theirs | {cell}, moves) for cell in [*cells, *empty_cells(own, theirs)]
    )
