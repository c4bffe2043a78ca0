#!/usr/bin/env python3
# Runs the built program, $PROGRAM, on large lists whose answers are known beforehand.
import math
import os
import random
import re
import subprocess


def run(arguments, names):
    done = subprocess.run(
        [os.environ["PROGRAM"], *arguments, "-"],
        input="".join(name + "\n" for name in names),
        stdout=subprocess.PIPE,
        text=True,
        check=True,
    )
    return done.stdout.splitlines()


def after_moves(names, lines):
    pattern = re.compile(r'  move "(.*)" from line (\d+) to line (\d+)')
    taken, placed = set(), {}
    for line in lines[1:-1]:
        name, source, target = pattern.fullmatch(line).groups()
        assert names[int(source) - 1] == name
        taken.add(int(source))
        placed[int(target)] = name
    staying = (name for line, name in enumerate(names, 1) if line not in taken)
    return [placed[line] if line in placed else next(staying) for line in range(1, len(names) + 1)]


random.seed(1)

# A million names, with numbers of up to 30 digits.
ordered = [f"item {number ** 5}" for number in range(-500_000, 500_000)]
shuffled = random.sample(ordered, len(ordered))
assert run(["sort"], shuffled) == ordered
assert after_moves(shuffled, run(["moves"], shuffled)) == ordered
rotated = ordered[1000:] + ordered[:1000]
assert run(["moves"], rotated)[-1] == "  items to move: 1000 of 1000000"

# Two numbers of ten million digits.
giants = ["9" * 10_000_000, "1" + "0" * 10_000_000]
assert run(["sort"], giants[::-1]) == giants

# The same with and without a space, and then gaps and an indent of ten million bytes.
spaced = ["item" + giants[0], "item " + giants[1], "item" + giants[1] + "0"]
assert run(["sort"], spaced[::-1]) == spaced
gap = " ._\t" * 2_500_000
gaps = ["a" + gap + "/z", "a" + gap + ".y", "a" + gap + "x", " \t" * 5_000_000 + "b", "c"]
assert run(["sort"], gaps[::-1]) == gaps

# Measurements with ten million digits on either side of the point, and a version with as many bytes.
zeros = "0" * 10_000_000
version = "1." * 5_000_000 + "1"
sizes = [f"-0.{zeros}1", f"-0.{zeros}", f"0.{zeros}09", f"0.{zeros}1", version, "1.01"]
sizes += [f"1{zeros}", f"1{zeros}.{zeros}25", f"1{zeros}.{zeros}5"]
assert run(["sort", "--decimal"], sizes[::-1]) == sizes

# A million measurements, with up to three decimal places.
ordered = [f"{number / 1000:g} mm" for number in range(-500_000, 500_000)]
shuffled = random.sample(ordered, len(ordered))
assert run(["sort", "--decimal"], shuffled) == ordered
assert after_moves(shuffled, run(["moves", "--decimal"], shuffled)) == ordered

# The same in a folder and after a comma, with no zero before any point.
ordered = ["p/_q/x," + re.sub(r"^(-?)0\.", r"\1.", size) for size in ordered]
assert run(["sort", "--decimal"], random.sample(ordered, len(ordered))) == ordered

# Ten million digits after a leading point, and as many bytes of folders and of such measurements.
sizes = ["/ " * 5_000_000, f"-.{zeros}.1", "-.5/" * 2_500_000, f"-.{zeros}1", f"-.{zeros}"]
sizes += [f".{zeros}09", f"+.{zeros}1", ".5 " * 3_000_000]
assert run(["sort", "--decimal"], sizes[::-1]) == sizes

# These are evenly spaced round the 32-bit wrap, so the old code puts each before the next `half`
# of them, going round. A triple is then a circle unless one of its names is before both others.
half = 2500
size = 2 * half + 1
ring = [f"id {at * 2 ** 32 // size}" for at in range(size)]
differing = math.comb(half + 1, 2)
circles = math.comb(size, 3) - size * math.comb(half, 2)
assert run(["report", "--show", "0"], ring) == [
    'list "-"',
    f"  pairs that differ: {differing} of {math.comb(size, 2)} ({differing} not shown)",
    f"  circles: {circles} ({circles} not shown)",
    f"  items to move: 0 of {size}",
]
