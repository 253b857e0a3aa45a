"""The rules for one figure's strokes and marks in the key."""
import cmath
import re

from reader import STEP, center_of, gap, of_class, pieces


def check_strokes(figure, group):
    strokes = of_class(group, "stroke")
    assert len(strokes) == max(1, len(figure.odd) // 2), "it doesn't use the fewest strokes"
    assert len({stroke.get("stroke") for stroke in strokes}) == len(strokes), "a color is shared"
    drawn = []
    marks = zip(of_class(group, "start"), of_class(group, "arrows"), strict=True)
    for stroke, (dot, arrows) in zip(strokes, marks, strict=True):
        steps, trail = [], []
        for command, points in pieces(stroke.get("d")):
            if command == "M":
                assert not steps and abs(points[0] - center_of(dot)) < 0.02, "it's not from its dot"
            elif command == "C":
                steps.append(None)  # A turn ends one line's run.
            else:
                index = figure.line_under(points[len(points) // 2])
                line = figure.lines[index]
                assert all(gap(point, line) < STEP for point in points), "a stroke leaves its line"
                first = min(range(len(line)), key=lambda i: abs(line[i] - points[0]))
                trail += [(a, b - a) for a, b in zip(points, points[1:])]
                if not steps or steps[-1] is None:
                    heading = line[min(first + 1, len(line) - 1)] - line[max(first - 1, 0)]
                    is_forward = ((points[1] - points[0]) / heading).real > 0
                    steps.append(figure.ends[index][:: 1 if is_forward else -1])
                    drawn.append(index)
                assert index == drawn[-1], "a stroke changes lines without a turn"
        steps = [step for step in steps if step]
        assert all(a[1] == b[0] for a, b in zip(steps, steps[1:])), "a stroke jumps"
        check_arrows(arrows, trail)
    assert sorted(drawn) == list(range(len(figure.lines))), "a line is missed or retraced"


def check_arrows(arrows, trail):
    corners = [points[-1] for _, points in pieces(arrows.get("d"))]
    assert corners, "a stroke has no arrow"
    for tip, left, right in zip(corners[::3], corners[1::3], corners[2::3]):
        base = (left + right) / 2
        place, heading = min(trail, key=lambda each: abs(each[0] - base))
        assert abs(place - base) < 0.5, "an arrow is off its stroke"
        assert abs(cmath.phase((tip - base) / heading)) < 0.5, "an arrow points the wrong way"


def check_marks(figure, group):
    rings = [figure.point(center_of(ring)) for ring in of_class(group, "odd")]
    assert len(rings) == len(figure.odd) and set(rings) == set(figure.odd), "the wrong rings"
    *numbers, _name, caption = [element for element in group if element.tag.endswith("text")]
    for ring, number in zip(rings, numbers, strict=True):
        assert int(number.text) == figure.counts[ring], "a count is wrong"
        place = complex(float(number.get("x")), float(number.get("y")) - 1.08)
        assert gap(place, rings) == abs(place - ring), "a count is nearer to another ring"
    stated = [int(word) for word in re.findall(r"\d+", caption.text)]
    assert stated == [len(of_class(group, "stroke")), len(figure.odd)], "the caption is wrong"
    return caption.text
