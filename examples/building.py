"""Writes building.mtx and quake.txt in the current folder.

usage: python3 building.py WIDTH DEPTH FLOORS STEPS

The building is a grid of joints, each tied to its neighbors by beams and columns. The retrofit adds
braces that span one floor and two. The matrix is the lower triangle of its stiffness, which is what
a Gauss-Seidel sweep solves. It has a realistic pattern, but isn't an engineering model.
"""
import itertools
import math
import sys

# How many joints back a member reaches in floors, y and x, and its stiffness.
MEMBERS = [
    (0, 0, 1, 1.1), (0, 1, 0, 1.3), (1, 0, 0, 2.9),
    (1, 0, 1, 0.7), (1, 1, 0, 0.7), (2, 0, 2, 0.4), (2, 2, 0, 0.4),
]

if len(sys.argv) != 5:
    sys.exit(__doc__)
width, depth, floors, steps = map(int, sys.argv[1:])
joints = list(itertools.product(range(floors), range(depth), range(width)))
row_of = {joint: row for row, joint in enumerate(joints, 1)}

entries = []
for (floor, y, x), row in row_of.items():
    for down, back, left, stiffness in MEMBERS:
        column = row_of.get((floor - down, y - back, x - left))
        if column:
            entries.append(f"{row} {column} {-stiffness}\n")
    entries.append(f"{row} {row} 15\n")

with open("building.mtx", "w") as out:
    out.write("%%MatrixMarket matrix coordinate real general\n")
    out.write(f"{len(joints)} {len(joints)} {len(entries)}\n")
    out.writelines(entries)

with open("quake.txt", "w") as out:
    for step in range(1, steps + 1):
        shaking = math.sin(0.3 * step) * math.exp(-3 * step / steps)
        for floor in range(1, floors + 1):
            out.write(f"{shaking * floor / floors:.4g} " * (width * depth))
        out.write("\n")
