"""The rules for one figure's strokes and marks in the key."""
import math
import re

from reader import STEP, Figure, angle_between, center_of, gap, of_class, pieces

# A turn stays this near its junction. That's half of the way to the nearest other one.
TURN_REACH = 3.0

# A stroke's dot is at most this far from its junction, so that it still touches a ring there.
DOT_REACH = 2.9 + 0.95


def check_strokes(figure, group):
    strokes = of_class(group, "stroke")
    assert len(strokes) == max(1, len(figure.odd) // 2), "it doesn't use the fewest strokes"
    assert len({stroke.get("stroke") for stroke in strokes}) == len(strokes), "a color is shared"
    drawn = []
    marks = zip(of_class(group, "start"), of_class(group, "arrows"), strict=True)
    for stroke, (dot, arrows) in zip(strokes, marks, strict=True):
        start, runs, turns = runs_and_turns(stroke)
        assert abs(start - center_of(dot)) < 0.02, "it's not from its dot"
        steps = [step_under(figure, run) for run in runs]
        drawn += [index for index, _, _ in steps]
        for i, turn in enumerate(turns):
            junction = steps[i][2]
            assert junction == steps[i + 1][1], "a stroke jumps"
            check_turn(runs[i][-1], turn, runs[i + 1][0], junction)
        tip = check_arrows(arrows, runs)
        assert abs(start - steps[0][1]) < DOT_REACH, "a stroke starts partway along its line"
        assert abs(tip - steps[-1][2]) < TURN_REACH, "a stroke stops partway along its line"
    assert sorted(drawn) == list(range(len(figure.lines))), "a line is missed or retraced"


def runs_and_turns(stroke):
    """A run is the pieces that follow one line, and there's a turn between each two runs."""
    start, *rest = pieces(stroke.get("d"))
    runs, turns = [[]], []
    for piece in rest:
        assert piece.command != "M", "a stroke lifts the pencil"
        if piece.command == "C":
            turns.append(piece)
            runs.append([])
        else:
            runs[-1].append(piece)
    assert all(runs), "a turn doesn't join two lines"
    return start.points[0], runs, turns


def step_under(figure, run):
    """Returns the index of the line that a run follows, and the points that it goes from and to."""
    points = [point for piece in run for point in piece.points]
    index = figure.line_under(points[len(points) // 2])
    line = figure.lines[index]
    assert all(gap(point, line) < STEP for point in points), "a stroke leaves its line"
    first = min(range(len(line)), key=lambda i: abs(line[i] - points[0]))
    heading = line[min(first + 1, len(line) - 1)] - line[max(first - 1, 0)]
    is_forward = angle_between(run[0].first_heading, heading) < math.pi / 2
    return index, *figure.ends[index][:: 1 if is_forward else -1]


def check_turn(before, turn, after, junction):
    assert all(abs(point - junction) < TURN_REACH for point in turn.points), "a turn strays"
    for one, other in [(before.last_heading, turn.first_heading),
                       (turn.last_heading, after.first_heading)]:
        assert one and other and angle_between(one, other) < 0.1, "a turn has a kink"

    # In a bend that's tighter than half of the stroke's width, the inner edge is a corner.
    moves = [b - a for a, b in zip(turn.points, turn.points[1:])]
    bends = [(angle_between(a, b), abs(a + b) / 2) for a, b in zip(moves, moves[1:])]
    assert all(length >= 0.3 * angle for angle, length in bends), "a turn isn't rounded"
    assert sum(angle for angle, _ in bends) < math.pi, "a turn loops or wiggles"


def arrowheads(arrows):
    """Returns the tip and the other two corners of each."""
    corners = [piece.points[0] for piece in pieces(arrows.get("d")) if piece.command == "L"]
    return list(zip(corners[::3], corners[1::3], corners[2::3], strict=True))


def check_arrows(arrows, runs):
    """Returns the tip of the last arrow, where the stroke ends."""
    heads = arrowheads(arrows)
    assert heads, "a stroke has no arrow"
    trails = [[(a, b - a) for piece in run for a, b in zip(piece.points, piece.points[1:])]
              for run in runs]
    bases = [(left + right) / 2 for _, left, right in heads]
    for (tip, _, _), base in zip(heads, bases):
        moves = (move for trail in trails for move in trail)
        place, heading = min(moves, key=lambda move: abs(move[0] - base))
        assert abs(place - base) < 0.5, "an arrow is off its stroke"
        assert angle_between(tip - base, heading) < 0.5, "an arrow points the wrong way"
    for trail in trails:
        if sum(abs(heading) for _, heading in trail) > 6.1:
            assert any(gap(place, bases) < 0.5 for place, _ in trail), "a long line has no arrow"
    assert abs(bases[-1] - runs[-1][-1].points[-1]) < 0.02, "a stroke doesn't end in an arrow"
    return heads[-1][0]


def check_marks(figure, group):
    assert Figure(group).lines == figure.lines, "the key shows another figure"
    rings = [figure.point(center_of(ring)) for ring in of_class(group, "odd")]
    assert len(rings) == len(figure.odd) and set(rings) == set(figure.odd), "the wrong rings"
    *numbers, _name, caption = [element for element in group if element.tag.endswith("text")]
    for ring, number in zip(rings, numbers, strict=True):
        assert int(number.text) == figure.counts[ring], "a count is wrong"
        size, x, y = (float(number.get(name)) for name in ["font-size", "x", "y"])
        assert size >= 1.8, "a count is too small to read"
        place = complex(x, y - 0.36 * size)
        assert gap(place, rings) == abs(place - ring), "a count is nearer to another ring"
    stated = [int(word) for word in re.findall(r"\d+", caption.text)]
    assert stated == [len(of_class(group, "stroke")), len(figure.odd)], "the caption is wrong"
    return caption.text
