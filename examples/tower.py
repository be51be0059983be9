"""Writes tower.mtx, masses.txt and ground.txt in the current folder, and names a row of the roof.

usage: python3 tower.py WIDTH DEPTH FLOORS STEPS SECONDS

The tower is a grid of joints that sway in one direction. Each is tied to its six neighbors, and the
lowest floor stands on the ground. Units are kilograms, meters and seconds, but the ground's record
is in g, so each joint's share of it is 9.81. The matrix is only right for `--dt SECONDS`, and
says so in a comment.
"""
import math
import random
import sys

from frame import dissect, factor, write_matrix

COLUMN, BEAM = 2e7, 8e7  # stiffness
DAMPING_PER_KG = 0.35  # about 5% of critical for 20 floors


def stiffness(row_of):
    """Returns the lower triangle, as a dictionary of rows for each column."""
    columns = [{row: 0.0} for row in range(len(row_of))]
    for (floor, y, x), row in row_of.items():
        if floor == 0:
            columns[row][row] += COLUMN
        members = ((floor - 1, y, x), COLUMN), ((floor, y - 1, x), BEAM), ((floor, y, x - 1), BEAM)
        for neighbor, member in members:
            if neighbor in row_of:
                other = row_of[neighbor]
                columns[min(row, other)][max(row, other)] = -member
                columns[row][row] += member
                columns[other][other] += member
    return columns


def ground(time):
    """A made-up earthquake, which is strongest after 3 seconds."""
    waves = sum(math.sin(2 * math.pi * hertz * time) for hertz in (0.45, 1.1, 2.3, 4.7))
    return 0.08 * waves * time / 3 * math.exp(1 - time / 3)


if len(sys.argv) != 6:
    sys.exit(__doc__)
width, depth, floors, steps = map(int, sys.argv[1:5])
seconds = float(sys.argv[5])
random.seed(1)
joints = dissect([range(floors), range(depth), range(width)])
row_of = {joint: row for row, joint in enumerate(joints)}
columns = stiffness(row_of)

r = 2 / seconds
with open("masses.txt", "w") as out:
    out.write("% mass, damping, share\n")
    for row, column in enumerate(columns):
        mass = round(random.uniform(8000, 12000))
        damping = round(DAMPING_PER_KG * mass)
        column[row] += r * damping + r * r * mass
        out.write(f"{mass} {damping} 9.81\n")

factor(columns)
write_matrix("tower.mtx", columns, [f"dt {seconds}"])

with open("ground.txt", "w") as out:
    out.writelines(f"{ground(step * seconds):.5f}\n" for step in range(1, steps + 1))

print(f"A corner of the roof is row {row_of[floors - 1, depth - 1, width - 1] + 1}.")
