#!/usr/bin/env python3
"""Decodes each printed sample using only the printed encodings and test sequences, as a person
who implemented them would, on random types and machines."""
import os
import random
import re
import subprocess


def random_types(rng, word_bits):
    """Returns the input, and the kinds of each alternative's fields."""
    lines, kinds = [], {}
    for number in range(3):
        lines.append(f"type T{number} {{")
        for position in range(rng.choice([1, 2, 5, 25])):
            low = rng.randint(-300, 300)
            choices = [f"{low}..{low + rng.randint(0, 40)}", f"i{word_bits - rng.randint(0, 5)}",
                       f"u{rng.randint(1, 64)}", f"T{rng.randint(number, 2)}"]
            name = f"A{number}_{position}"
            kinds[name] = [rng.choice(choices) for _ in range(rng.randint(0, 2))]
            fields = ", ".join(f"f{at}: {kind}" for at, kind in enumerate(kinds[name]))
            created, inspected = (rng.randint(0, 10 ** rng.randint(0, 4)) for _ in range(2))
            lines.append(f"{name}{f'({fields})' * bool(fields)} created {created} inspected {inspected}")
        lines.append("}")
    return "\n".join(lines), kinds


def sections(report):
    """Returns the lines of each section of each type."""
    found = {}
    for text in report.split("\ntype ")[1:]:
        name, *parts = text.strip().split("\n\n")
        found[name] = {title.strip(): lines for title, *lines in map(str.splitlines, parts)}
    return found


def recognize(lines, word, load):
    """Runs a test sequence, and returns the name that it arrives at."""
    values, skip_below = {"word": word}, None
    for line in lines:
        indent, line = len(line) - len(line.lstrip()), line.strip()
        if skip_below is not None and indent > skip_below:
            continue
        skip_below = None
        if line.startswith("header = "):
            values["header"] = eval(line.removeprefix("header = "), {"load": load}, values)
            continue
        head, name = line.split(":")
        if head.startswith("jump on "):
            table, taken = head.removeprefix("jump on "), True
        elif head.startswith("if "):
            taken = eval(head[3:], {}, values)
        elif head in ("always", "otherwise"):
            taken = True
        elif table == "header":
            taken = int(head) == values["header"]
        else:
            taken = re.fullmatch(head.replace("x", "."), f"{eval(table, {}, values):0{len(head)}b}")
        if not taken:
            skip_below = indent
        elif name:
            return name.strip()
    raise AssertionError("the sequence has no branch for this word")


def decode(types, kinds, word_bits, memory, type_name, word):
    name = recognize(types[type_name]["Test sequence"], word, memory.__getitem__)
    row = next(row for row in types[type_name]["Encodings"] if row.split()[0] == name)
    _, _, tag, *contents = row.split(None, 3)
    address = word - (0 if tag == "none" else int(tag, 2))
    places = [part for part in "".join(contents).split(", ") if part and "header" not in part]

    fields = []
    for kind, place in zip(kinds[name], places, strict=True):
        if found := re.search(r"at \+(\d+)(?: \((\d+) words\))?$", place):
            start, words = address + int(found[1]), range(int(found[2] or 1))
            stored = sum(memory[start + at * word_bits // 8] << at * word_bits for at in words)
        elif found := re.search(r"in bits? (\d+)(?:-(\d+))?$", place):
            stored = word % (2 << int(found[2] or found[1])) >> int(found[1])
        else:
            assert place.endswith("in no bits"), place
            stored = 0

        if kind.startswith("T"):
            stored = decode(types, kinds, word_bits, memory, kind, stored)
        elif place.startswith("signed"):
            half = 1 << int(kind[1:]) - 1 if kind.startswith("i") else -int(kind.split("..")[0])
            stored = (stored ^ half) - half
        elif found := re.match(r"\(\w+ ([-+]) (\d+)\)", place):
            stored -= int(found[1] + found[2])
        fields.append(str(stored))
    return f"{name}({', '.join(fields)})" if fields else name


checked = 0
for seed in range(300):
    rng = random.Random(seed)
    word_bits = rng.choice([16, 32, 64])
    text, kinds = random_types(rng, word_bits)
    command = [os.environ["PROGRAM"], f"--word-bits={word_bits}", f"--tag-bits={rng.randint(0, 4)}"]
    run = subprocess.run(command, input=text, text=True, capture_output=True, check=True)
    types = sections(run.stdout)
    for type_name, parts in types.items():
        for line in parts["Samples"]:
            label, *rest = line.split()
            if label == "word":
                word = int(rest[0], 16)
            elif label == "at":
                for at, stored in enumerate(rest[1:]):
                    memory[int(rest[0], 16) + at * word_bits // 8] = int(stored, 16)
            elif label == "decoded":
                decoded = decode(types, kinds, word_bits, memory, type_name, word)
                assert decoded == sample, f"seed {seed}: {sample} came back as {decoded}"
                checked += 1
            else:
                sample, memory = line.strip(), {}

assert checked > 5000, f"only {checked} samples were checked"
