#!/usr/bin/env python3
# Runs the built program on large lists whose answers are known beforehand.
import math
import random
import re

from program import run


def after_moves(names, lines):
    pattern = re.compile(r'  move "(.*)" from line (\d+) to line (\d+)')
    taken, placed = set(), {}
    for line in lines[1:-1]:
        name, source, target = pattern.fullmatch(line).groups()
        assert names[int(source) - 1] == name
        taken.add(int(source))
        placed[int(target)] = name
    staying = (name for line, name in enumerate(names, 1) if line not in taken)
    return [placed[line] if line in placed else next(staying) for line in range(1, len(names) + 1)]


def shuffled(names):
    return random.sample(names, len(names))


def check_sort_and_moves(ordered, *options):
    saved = shuffled(ordered)
    assert run("sort", *options, "-", input=saved) == ordered
    assert after_moves(saved, run("moves", *options, "-", input=saved)) == ordered


def check_sort_of_reversed(ordered, *options):
    assert run("sort", *options, "-", input=ordered[::-1]) == ordered


def check_a_million_numbers_of_up_to_30_digits():
    items = [f"item {number ** 5}" for number in range(-500_000, 500_000)]
    check_sort_and_moves(items)
    rotated = items[1000:] + items[:1000]
    assert run("moves", "-", input=rotated)[-1] == "  items to move: 1000 of 1000000"


def check_numbers_of_ten_million_digits():
    low, high = "9" * 10_000_000, "1" + "0" * 10_000_000
    check_sort_of_reversed([low, high])
    check_sort_of_reversed([f"item{low}", f"item {high}", f"item{high}0"])


def check_gaps_and_an_indent_of_ten_million_bytes():
    gap, indent = " ._\t" * 2_500_000, " \t" * 5_000_000
    check_sort_of_reversed([f"a{gap}/z", f"a{gap}.y", f"a{gap}x", f"{indent}b", "c"])


def check_measurements_and_a_version_of_ten_million_bytes():
    zeros = "0" * 10_000_000
    version = "1." * 5_000_000 + "1"
    sizes = [f"-0.{zeros}1", f"-0.{zeros}", f"0.{zeros}09", f"0.{zeros}1", version, "1.01"]
    sizes += [f"1{zeros}", f"1{zeros}.{zeros}25", f"1{zeros}.{zeros}5"]
    check_sort_of_reversed(sizes, "--decimal")


def check_a_million_measurements():
    sizes = [f"{number / 1000:g} mm" for number in range(-500_000, 500_000)]
    check_sort_and_moves(sizes, "--decimal")

    # The same in a folder and after a comma, with no zero before any point.
    paths = ["p/_q/x," + re.sub(r"^(-?)0\.", r"\1.", size) for size in sizes]
    assert run("sort", "--decimal", "-", input=shuffled(paths)) == paths


def check_leading_points_and_folders_of_ten_million_bytes():
    zeros = "0" * 10_000_000
    names = ["/ " * 5_000_000, f"-.{zeros}.1", "-.5/" * 2_500_000, f"-.{zeros}1", f"-.{zeros}"]
    names += [f".{zeros}09", f"+.{zeros}1", ".5 " * 3_000_000]
    check_sort_of_reversed(names, "--decimal")


def check_the_counts_for_a_ring_of_5001_names():
    # These are evenly spaced round the 32-bit wrap, so the old code puts each before the next `half`
    # of them, going round. A triple is then a circle unless one of its names is before both others.
    half = 2500
    size = 2 * half + 1
    ring = [f"id {at * 2 ** 32 // size}" for at in range(size)]
    differing = math.comb(half + 1, 2)
    circles = math.comb(size, 3) - size * math.comb(half, 2)
    assert run("report", "--show", "0", "-", input=ring) == [
        'list "-"',
        f"  pairs that differ: {differing} of {math.comb(size, 2)} ({differing} not shown)",
        f"  circles: {circles} ({circles} not shown)",
        f"  items to move: 0 of {size}",
    ]


random.seed(1)
check_a_million_numbers_of_up_to_30_digits()
check_numbers_of_ten_million_digits()
check_gaps_and_an_indent_of_ten_million_bytes()
check_measurements_and_a_version_of_ten_million_bytes()
check_a_million_measurements()
check_leading_points_and_folders_of_ten_million_bytes()
check_the_counts_for_a_ring_of_5001_names()
