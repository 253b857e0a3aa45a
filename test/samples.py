"""Figures that several scripts use, as a teacher would write them."""
HOUSE = "figure\npolygon 0,0 6,0 6,6 0,6\nline 0,0 6,6 3,9 0,6 6,0\n"
ENVELOPE = "figure\npolygon 0,0 6,0 6,4 0,4\nline 0,0 6,4\nline 0,4 6,0\n"
ROOMS = ("figure\npolygon 0,0 6,0 6,4 0,4\n"
         "line 0,2 6,2\nline 3,2 3,4\nline 2,0 2,2\nline 4,0 4,2\n")

# It has 100 sides, of which 20 are different, and nearly all its junctions are 6 mm apart.
DENSE = "figure\n" + 5 * "".join(
    f"polygon {4 - i},{i} {5 + i},{i} {5 + i},{9 - i} {4 - i},{9 - i}\n" for i in range(5))


def grid(size):
    return "figure\n" + "".join(
        f"line {i},0 {i},{size}\nline 0,{i} {size},{i}\n" for i in range(size + 1))
