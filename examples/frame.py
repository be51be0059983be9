"""Writes frame.mtx and sway.txt in the current folder.

usage: python3 frame.py WIDTH DEPTH FLOORS STEPS

The frame is a grid of joints, each tied to its six neighbors, and numbered by nested dissection.
The matrix is the Cholesky factor of its stiffness, with all of its fill. So its rows differ widely
in length, and most of its levels are narrow. Each joint has its own mass, and so its own load.
"""
import itertools
import math
import random
import sys


def dissect(box):
    """Returns the joints of each half of a box, and then those of the plane between them."""
    axis = max(range(3), key=lambda axis: len(box[axis]))
    side = box[axis]
    if len(side) <= 2:
        return list(itertools.product(*box))
    middle = len(side) // 2
    low, high, plane = (
        box[:axis] + [part] + box[axis + 1:]
        for part in (side[:middle], side[middle + 1:], side[middle:middle + 1])
    )
    return dissect(low) + dissect(high) + list(itertools.product(*plane))


def stiffness(joints):
    """Returns the lower triangle, as a dictionary of rows for each column."""
    row_of = {joint: row for row, joint in enumerate(joints)}
    columns = [{row: 0.1} for row in range(len(joints))]
    for (floor, y, x), row in row_of.items():
        for neighbor in (floor - 1, y, x), (floor, y - 1, x), (floor, y, x - 1):
            if neighbor in row_of:
                other, member = row_of[neighbor], random.uniform(1, 2)
                columns[min(row, other)][max(row, other)] = -member
                columns[row][row] += member
                columns[other][other] += member
    return columns


def factor(columns):
    for at, column in enumerate(columns):
        root = math.sqrt(column[at])
        for row in column:
            column[row] /= root
        below = sorted(column.items())[1:]
        for first, (later, scale) in enumerate(below):
            target = columns[later]
            for row, value in below[first:]:
                target[row] = target.get(row, 0.0) - scale * value


def write_matrix(name, columns, comments=()):
    with open(name, "w") as out:
        out.write("%%MatrixMarket matrix coordinate real general\n")
        out.writelines(f"% {comment}\n" for comment in comments)
        out.write(f"{len(columns)} {len(columns)} {sum(map(len, columns))}\n")
        for at, column in enumerate(columns):
            out.writelines(f"{row + 1} {at + 1} {value}\n" for row, value in sorted(column.items()))


if __name__ == "__main__":
    if len(sys.argv) != 5:
        sys.exit(__doc__)
    width, depth, floors, steps = map(int, sys.argv[1:])
    random.seed(1)
    columns = stiffness(dissect([range(floors), range(depth), range(width)]))
    factor(columns)
    write_matrix("frame.mtx", columns)

    masses = [random.uniform(0.5, 1.5) for _ in columns]
    with open("sway.txt", "w") as out:
        for step in range(1, steps + 1):
            shaking = math.sin(0.3 * step) * math.exp(-3 * step / steps)
            out.write(" ".join(str(shaking * mass) for mass in masses) + "\n")
