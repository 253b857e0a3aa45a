"""The rules for one figure on the puzzle page."""
import itertools
import math

from reader import angle_between, gap


def check_figure(figure):
    reached = {figure.points[0]}
    for _ in figure.points:
        reached |= {end for ends in figure.ends if reached & set(ends) for end in ends}
    assert reached == set(figure.points), "it's in several parts"
    assert min(figure.counts.values()) >= 2, "it has a loose end"
    assert max(figure.counts.values()) <= 6, "more than six lines meet"
    for a, b in itertools.combinations(figure.points, 2):
        assert abs(a - b) > 5.98, "two junctions are too close"  # The file rounds to 0.01.
    for a, b in itertools.combinations(figure.odd, 2):
        assert abs(a - b) > 8.98, "two odd junctions are too close"

    # Away from the points, lines never touch, so there's no junction that the program missed.
    middles = [[p for p in line[::2] if gap(p, figure.points) > 2.9] for line in figure.lines]
    for one, other in itertools.combinations(filter(None, middles), 2):
        assert all(gap(point, other) > 1.2 for point in one), "two lines touch between junctions"
    check_lines_apart(figure)
    check_circles(figure)


def check_lines_apart(figure):
    lines = zip(figure.lines, figure.ends)
    for (one, ends), (other, other_ends) in itertools.permutations(lines, 2):
        forks = set(ends) & set(other_ends)
        for point in one[::2]:
            if gap(point, other[::16]) < 8:  # This is only for speed.
                # Lines that part at 26 degrees are 0.44 mm farther apart after each millimeter.
                least = min([4, *(0.44 * abs(point - fork) for fork in forks)])
                assert gap(point, other) > least - 0.1, "two lines are too close"

    leaving = [(end, line[4] - line[0]) for each, ends in zip(figure.lines, figure.ends)
               for line, end in zip([each, each[::-1]], ends)]
    for (end, heading), (other_end, other_heading) in itertools.combinations(leaving, 2):
        if end == other_end:
            assert angle_between(heading, other_heading) > math.radians(25), "a fork is too narrow"


def check_circles(figure):
    radii = [piece.radius for piece in figure.pieces if piece.command == "A"]
    assert all(radius >= 2 for radius in radii), "a circle is too small to trace"

    # These are the directions at the point itself, so a circle's size makes no difference. One of
    # 2 mm turns by 14 degrees in the stretch that check_lines_apart measures, so 25 may be only 11.
    for (start, heading), (other_start, other_heading) in itertools.combinations(figure.leaving, 2):
        if abs(start - other_start) < 0.02:
            assert angle_between(heading, other_heading) > math.radians(10), "a circle grazes"
