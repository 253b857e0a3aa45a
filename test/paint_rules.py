"""The rules for what a reader sees, once everything has been painted over what came before."""
import cmath
import itertools
import math

from key_rules import TURN_REACH, arrowheads, runs_and_turns
from paint import PAPER, Picture
from reader import center_of, gap, of_class, pieces

# A turn that goes over another hides it for this far on each side, in millimeters.
BRIDGE_REACH = 0.7

# A reader can follow a stroke across a break of this length. The longest breaks are where it goes
# under two others, or under one at the narrowest angle.
LONGEST_BREAK = 4.0


def circle(center, radius):
    return [center + cmath.rect(radius, math.tau * i / 24) for i in range(24)]


def across(a, b):
    """Returns three points that span 0.5 mm, across the middle of the line from a to b."""
    return [(a + b) / 2 + side * 1j * (b - a) / abs(b - a) for side in [-0.25, 0, 0.25]]


def channels(color):
    digits = color[1:] if len(color) == 7 else "".join(2 * digit for digit in color[1:])
    return [int(digits[i : i + 2], 16) for i in [0, 2, 4]]


def contrasts(one, other):
    return math.dist(channels(one), channels(other)) > 70


def check_puzzle_paint(figure, group):
    picture = Picture(group)
    colors = {picture.color_at(point) for line in figure.lines
              for a, b in zip(line, line[1:]) for point in across(a, b)}
    assert len(colors) == 1 and contrasts(*colors, PAPER), "a line is faint or hidden"
    assert len(picture.shapes) == len(figure.lines), "the puzzle has marks that could give it away"


def check_key_paint(figure, group):
    picture = Picture(group)
    strokes = of_class(group, "stroke")
    colors = [stroke.get("stroke") for stroke in strokes]
    grounds = {PAPER} | {ring.get("fill") for ring in of_class(group, "odd")}
    for one, other in itertools.combinations([*colors, *grounds], 2):
        assert contrasts(one, other), "two colors look alike"

    turns = []
    marks = zip(of_class(group, "start"), of_class(group, "arrows"), strict=True)
    for stroke, color, (dot, arrows) in zip(strokes, colors, marks, strict=True):
        _, runs, its_turns = runs_and_turns(stroke)
        turns += [(turn.points, color) for turn in its_turns]
        for piece in itertools.chain(*runs):
            for a, b in zip(piece.points, piece.points[1:]):
                assert shows(picture, across(a, b), color), "a stroke is hidden between junctions"
        assert shows(picture, circle(center_of(dot), 0.8), color), "a stroke's dot doesn't show"
        for corners in arrowheads(arrows):
            inside = [0.8 * corner + 0.2 * sum(corners) / 3 for corner in corners]
            assert shows(picture, inside, color), "an arrow doesn't show"
            assert abs(corners[1] - corners[2]) > 1.5, "an arrow is too narrow to see"

    for junction in figure.points:
        here = [(points, color) for points, color in turns if gap(junction, points) < TURN_REACH]
        check_crossings(picture, here)
    check_rings(picture, group, turns)
    check_ends(group)


def shows(picture, points, color):
    return all(picture.color_at(point) == color for point in points)


def check_crossings(picture, turns):
    """`turns` has the points and the color of each turn at one junction."""
    for points, color in turns:
        others = [(them, theirs) for them, theirs in turns if them is not points]
        over = [point for them, _ in others for point in them]
        hidden = 0
        for a, b in zip(points, points[1:]):
            place = (a + b) / 2
            if picture.color_at(place) == color:
                hidden = 0
                continue
            hidden += abs(b - a)
            assert over and gap(place, over) < BRIDGE_REACH, "a turn is hidden, with none over it"
            assert hidden < LONGEST_BREAK, "a stroke is hidden for too long to follow"
        for them, theirs in others:
            if any(gap(point, them) < 0.6 for point in points):
                rest = [p for third, _ in others if third is not them for p in third]
                assert (is_broken_by(picture, points, color, them, rest)
                        or is_broken_by(picture, them, theirs, points, rest)), "two turns merge"


def is_broken_by(picture, under, color, over, rest):
    """Says whether a turn stops short of one that it meets. The `rest` may cross the gap."""
    beside = [point for point in under if 0.35 < gap(point, over) < 0.6]
    return all(picture.color_at(p) != color or (rest and gap(p, rest) < 0.35) for p in beside)


def check_ends(group):
    """A dot or a last arrow that touched a passing stroke would seem to belong to it."""
    strokes = [list(pieces(stroke.get("d")))[1:] for stroke in of_class(group, "stroke")]
    for stroke, dot, arrows in zip(strokes, of_class(group, "start"), of_class(group, "arrows")):
        def ink_except(own):
            return [point for each in strokes for piece in each if piece not in own
                    for point in piece.points]

        center, radius = center_of(dot), float(dot.get("r"))
        assert gap(center, ink_except(stroke[:2])) > radius + 0.4, "a dot touches another line"
        ink = ink_except(stroke[-2:])
        for corner in arrowheads(arrows)[-1]:
            assert gap(corner, ink) > 0.4, "a last arrow touches another line"
            assert abs(corner - center) > radius + 0.1, "a last arrow touches its stroke's dot"


def check_rings(picture, group, turns):
    rings = of_class(group, "odd")
    for ring in rings:
        inside = [point for radius in [0.5, 1.5, 2.5] for point in circle(center_of(ring), radius)]
        seen = [picture.color_at(point) for point in inside]
        assert PAPER not in seen, "a ring is cut through"
        assert seen.count(ring.get("fill")) > len(seen) / 3, "a ring is hidden"

    # A smear of a ring's color would mark an even junction as odd.
    centers = [center_of(ring) for ring in rings]
    inks = {PAPER, *(path.get("stroke") for path in of_class(group, "figure"))}
    inks |= {stroke.get("stroke") for stroke in of_class(group, "stroke")}
    for points, _ in turns:
        for point in circle(points[len(points) // 2], 0.5):
            is_in_ring = centers and gap(point, centers) < 3.1
            assert is_in_ring or picture.color_at(point) in inks, "an even junction is marked"
