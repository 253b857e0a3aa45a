"""The rules for one figure on the puzzle page."""
import itertools

from reader import gap


def check_figure(figure):
    reached = {figure.points[0]}
    for _ in figure.points:
        reached |= {end for ends in figure.ends if reached & set(ends) for end in ends}
    assert reached == set(figure.points), "it's in several parts"
    assert min(figure.counts.values()) >= 2, "it has a loose end"
    for a, b in itertools.combinations(figure.points, 2):
        assert abs(a - b) > 5.98, "two junctions are too close"  # The file rounds to 0.01.

    # Away from the points, lines never touch, so there's no junction that the program missed.
    middles = [[p for p in line[::2] if gap(p, figure.points) > 2.9] for line in figure.lines]
    for one, other in itertools.combinations(filter(None, middles), 2):
        assert all(gap(point, other) > 1.2 for point in one), "two lines touch between junctions"
