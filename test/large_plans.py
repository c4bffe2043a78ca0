#!/usr/bin/env python3
# Runs steps and replay in the built program, on a million names.
import random

from program import run, save

random.seed(1)
size = 1_000_000
ordered = [f"track {number}" for number in range(size)]
shuffled = random.sample(ordered, size)
save("ordered", ordered)
save("shuffled", shuffled)

assert run("replay", save("plan", run("steps", "shuffled")), "shuffled") == ordered
undo = run("steps", "shuffled", "--blocks", "--undo")
assert run("replay", save("plan", undo), "ordered") == shuffled

assert run("steps", "--blocks", save("rotated", ordered[600_000:] + ordered[:600_000]))[1:] == [
    '  step 1: move "track 600000" and the next 399999 from line 1 to line 600001, after "track 599999"',
    "  steps: 1, items to move: 400000 of 1000000",
]

# Each of these steps drags up to a million items from the top to the bottom.
plan, top = ['list "ordered"'], 0
for number in range(1, 200_001):
    count = random.randrange(2, size)
    plan.append(
        f'  step {number}: move "{ordered[top]}" and the next {count - 1}'
        f' from line 1 to line {size - count + 1}, after "{ordered[top - 1]}"'
    )
    top = (top + count) % size
assert run("replay", save("plan", plan), "ordered") == ordered[top:] + ordered[:top]
