#!/usr/bin/env python3
"""Grows the input in each way that it can grow, and checks that the time grows in proportion."""
import math
import os
import resource
import subprocess

SMALL, LARGE = 5_000, 80_000

# How much slower each item may be in the large run. Comparing all pairs would make it 16 times.
SLACK = 5


def variant(name, alternatives, counts="created 1 inspected 1"):
    return f"type {name} {{\n" + "".join(f"{each} {counts}\n" for each in alternatives) + "}\n"


def numbered(pattern, size):
    return [pattern.format(at) for at in range(size)]


# The first four are recognized by a table or by tests, on the word or on the header.
SHAPES = {
    "constants": lambda size: variant("T", numbered("A{}", size)),
    "unseen constants": lambda size: variant("T", numbered("A{}", size), "created 0 inspected 0"),
    "headers": lambda size: variant("T", numbered("A{}(x: u64)", size)),
    "unseen headers": lambda size:
        variant("T", numbered("A{}(x: u64)", size), "created 1 inspected 0"),
    "names in samples": lambda size:
        variant("T", numbered("A{}", size)) + "".join(numbered("sample T: A{}\n", size)),
    "types": lambda size:
        "".join(variant(f"T{at}", [f"A(x: T{at + 1})", "B"]) for at in range(size))
        + variant(f"T{size}", ["B"]),
    "fields": lambda size: variant("T", [f"A({', '.join(numbered('f{}: text', size))})"]),
    "small fields": lambda size:
        variant("T", [f"A({', '.join(f'f{at}: u{at % 63 + 1}' for at in range(size))})"]),
    "samples": lambda size:
        variant("T", ["A(x: u32)"]) + "".join(numbered("sample T: A({})\n", size)),
    "a text": lambda size: variant("T", ["A(x: text)"]) + f'sample T: A("{"word " * 10 * size}")',
}


def seconds(text, options, limit):
    """Returns the processor time of a run, which is stopped soon after the limit."""
    def set_limit():
        resource.setrlimit(resource.RLIMIT_CPU, (math.ceil(limit) + 1,) * 2)

    # With no spare bits there's little to search. A search that gives up would take as long on the
    # small input as on the large one, and hide the rest.
    command = [os.environ["PROGRAM"], "--tag-bits=0", *options]
    before = sum(resource.getrusage(resource.RUSAGE_CHILDREN)[:2])
    run = subprocess.run(command, input=text.encode(), stdout=subprocess.DEVNULL,
                         preexec_fn=set_limit)
    taken = sum(resource.getrusage(resource.RUSAGE_CHILDREN)[:2]) - before
    assert run.returncode == 0 or taken > limit, f"it exited with {run.returncode}"
    return taken


slow = []
runs = [(name, []) for name in SHAPES]
runs += [(name, ["--pack"]) for name in ("headers", "unseen headers", "fields", "small fields")]
for name, options in runs:
    shape, name = SHAPES[name], " ".join([name, *options])

    # A run of a few milliseconds is too short to time well.
    small = max(seconds(shape(SMALL), options, limit=60), 0.05)
    allowed = small * LARGE / SMALL * SLACK
    large = seconds(shape(LARGE), options, allowed)
    print(f"{name}: {small:.2f} s, then {large:.2f} s of the {allowed:.2f} s allowed")
    if large > allowed:
        slow.append(name)

assert not slow, f"the time grows too fast with {', '.join(slow)}"
