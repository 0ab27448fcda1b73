#!/usr/bin/env python3
"""Checks the line about who is joined by bridges, against a model that shares no code with it."""
import collections
import random
import re

from support.board import AROUND, EDGES, NAMES, OPPONENT, empty_cells, sides
from support.games import GAMES, random_game
from support.model import gap_set
from support.program import run

START, GOAL = "first edge", "last edge"


def links(player, own, theirs):
    """Returns where each stone or edge leads, by two carriers in reading order or else by none."""
    beside = {stone: set(AROUND[stone]) for stone in own}
    beside[START], beside[GOAL] = map(set, EDGES[player])
    found = collections.defaultdict(list)
    for near in beside:
        for far in beside.keys() - {near}:
            between = beside[near] & beside[far]
            if near in beside[far] or far in beside[near]:
                found[near].append((far, ()))
            elif len(between) == 2 and not between & (own | theirs):
                found[near].append((far, tuple(sorted(between, key=NAMES.index))))
    return found


def shortest_chain(linked, banned=frozenset()):
    """Returns the fewest bridges that lead across, even if they share carriers, or None."""
    seen, pending = set(), collections.deque([(START, ())])
    while pending:
        near, bridges = pending.popleft()
        if near == GOAL:
            return bridges
        if near not in seen:
            seen.add(near)
            for far, carriers in sorted(linked[near]):
                if not carriers:
                    pending.appendleft((far, bridges))
                elif carriers not in banned:
                    pending.append((far, (*bridges, carriers)))
    return None


def fewest_bridges(linked, banned=frozenset()):
    """Returns how many it takes if none share a carrier. Of two that do, one has to go."""
    chain = shortest_chain(linked, banned)
    if chain is None:
        return None
    for at, bridge in enumerate(chain):
        for other in chain[:at]:
            if set(bridge) & set(other):
                counts = [fewest_bridges(linked, banned | {each}) for each in (bridge, other)]
                return min(filter(None, counts), default=None)
    return len(chain)


def leads_across(bridges, linked):
    """Follows the bridges in the order given."""
    reached = [START]
    for bridge in [*bridges, None]:
        for near in reached:
            reached += [far for far, by in linked[near] if not by and far not in reached]
        if bridge is None:
            return GOAL in reached
        reached = [far for near in reached for far, by in linked[near] if by == bridge]


def joined_line(result):
    """Returns the line about bridges, or "" if there's none."""
    output = result.output
    lines = re.findall(r".*joined.*\n", output)
    assert len(lines) <= 1 and all(f"won yet.\n{line}" in output for line in lines), output
    return "".join(lines)


def check(stones, to_move, timeout=60):
    """Returns the line, and what kind of case it was."""
    marks = {cell: mark for mark, name in zip("XO", EDGES) for cell in stones[name]}
    rows = ["".join(marks.get(cell, ".") for cell in NAMES[at:][:11]) for at in range(0, 121, 11)]
    text = "\n".join([*rows, f"{to_move} to move"])
    line = joined_line(run(text, "--depth", 1, timeout=timeout))
    if any(gap_set(player, stones[player], (), 0) == () for player in EDGES):
        assert line == "", text
        return line, "won"

    kind = "not joined"
    for player in EDGES:
        linked = links(player, stones[player], stones[OPPONENT[player]])
        count, with_sharing = fewest_bridges(linked), shortest_chain(linked)
        if count is None:
            kind = "broken by sharing" if with_sharing else kind
            continue
        moves = "1 move" if count == 1 else f"{count} moves"
        opening = f"{player} is joined by bridges, and wins within {moves}: "
        assert line.startswith(opening), text
        bridges = [tuple(name.split("/")) for name in line[len(opening) : -1].split(" ")]
        assert len(bridges) == count and len(set().union(*bridges)) == 2 * count, text
        assert leads_across(bridges, linked), text
        return line, "longer for sharing" if count > len(with_sharing) else count
    assert line == "", text
    return line, kind


def check_game(played):
    """The line goes by the position alone."""
    player, own, theirs = sides(played)
    line, _ = check({player: own, OPPONENT[player]: theirs}, player)
    for options in ["-d 4", "--puzzle", "--moves --defences", "--review -d 1"]:
        assert joined_line(run(played, *options.split())) == line, (played, options)
    longer = [*played, empty_cells(own, theirs)[0]]
    assert joined_line(run(longer, "--before", len(longer), "-d", 2)) == line, played


def random_stones(rng):
    """Every third cell is a bridge away from six others, so favoring those makes long chains."""
    player, offset = rng.choice(list(EDGES)), rng.randrange(3)
    favored, stray = rng.choice([(0.9, 0), (0.8, 0.05), (0.7, 0.15), (0.35, 0.35)])
    blocked = rng.choice([0.05, 0.15, 0.25])
    stones = {name: set() for name in EDGES}
    for at, cell in enumerate(NAMES):
        if rng.random() < (favored if (at // 11 + 2 * (at % 11)) % 3 == offset else stray):
            stones[player].add(cell)
        elif rng.random() < blocked:
            stones[OPPONENT[player]].add(cell)
    return stones


def stones_in(board):
    marks = dict(zip(NAMES, "".join(board.split())))
    return {name: {c for c in NAMES if marks[c] == mark} for mark, name in zip("XO", EDGES)}


# The longest chain that a search for one came up with.
WINDING = """
    ..O...O.... O..XO.X.... OX..X..XOO. ..X..OXOX.. X..XO..X.X. .X.O.X....X
    XO.X..X.X.. .X..O..XOX. .X..X..X..X X.X..X.O..X OOO..OO.X..
"""

# There's a vast number of ways down, and the last two bridges of each share j10.
MAZE = """
    .X..X..X..X ..X..X..X.. X..X..X..X. .X..X..X..X ..XX.X..XX. X..X..X..X.
    .X..X..X..X ..X..X..X.. X..X..X..X. .X..X..XO.X OOOOOOOOX.O
"""

if __name__ == "__main__":
    assert "within 22 moves" in check(stones_in(WINDING), "White", timeout=2)[0]
    assert check(stones_in(MAZE), "White", timeout=2)[1] == "broken by sharing"

    rng = random.Random(1)
    kinds = {check(random_stones(rng), rng.choice(list(EDGES)))[1] for _ in range(2000)}
    expected = {"won", "not joined", "broken by sharing", "longer for sharing", *range(1, 10)}
    assert kinds >= expected, kinds

    for _, game in GAMES:
        check_game(game.split())
    for seed in range(12):
        for played in list(random_game(seed))[-6:]:
            check_game(played)
