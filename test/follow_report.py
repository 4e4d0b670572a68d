#!/usr/bin/env python3
"""Decodes each printed sample using only the printed encodings and test sequences, as a person
who implemented them would, on random types and machines. Works out the printed costs from them
too, by README.md's table, and each object's layout by its rules, with and without --pack. Checks
that --sign-extend changes only what it should."""
import collections
import math
import os
import re
import struct
import subprocess

from follow import inputs
from follow.kinds import FLOATS, NAMED_WIDTHS, ends, is_integer, is_signed, is_type
from follow.literals import read_literal

BATCHES = [
    (range(0, 300), dict(packs=False, extends_signs=False)),
    (range(300, 600), dict(packs=True, extends_signs=False)),
    (range(600, 750), dict(packs=True, extends_signs=True)),
    (range(750, 900), dict(packs=False, extends_signs=True)),
]

# A field with words of its own: its offset, and then its bits and its words if they're given.
WHOLE_WORDS = r"at \+(\d+)(?: \((?:low (\d+) bits?(?: of )?)?(?:(\d+) words)?\))?$"


def sections(report):
    """Returns the lines of each section of each type, and where it says that a cut sign ends."""
    found = {}
    for text in report.split("\ntype ")[1:]:
        name, *parts = text.strip().split("\n\n")
        found[name] = {title.strip(): lines for title, *lines in map(str.splitlines, parts)}
        if note := re.search(r"the sign ends at bit (\d+)", found[name]["Encodings"][-1]):
            found[name]["Encodings"].pop()
            found[name]["cut sign"] = int(note[1])
    return found


def recognize(lines, word, load):
    """Runs a test sequence, and returns the name that it arrives at, and the work that it took."""
    values, skip_below, work = {"word": word}, None, collections.Counter()
    for line in lines:
        indent, line = len(line) - len(line.lstrip()), line.strip()
        if skip_below is not None and indent > skip_below:
            continue
        skip_below = None
        if line.startswith("header = "):
            values["header"] = eval(line.removeprefix("header = "), {"load": load}, values)
            work["load"] += 1
            continue
        head, name = line.split(":")
        if head.startswith("jump on "):
            table, taken = head.removeprefix("jump on "), True
            work["jump"] += 1
        elif head.startswith("if "):
            taken = eval(head[3:], {}, values)
            work["test"] += 1
        elif head in ("always", "otherwise"):
            taken = True
        elif table == "header":
            taken = int(head) == values["header"]
        else:
            taken = re.fullmatch(head.replace("x", "."), f"{eval(table, {}, values):0{len(head)}b}")
        if not taken:
            skip_below = indent
        elif name:
            return name.strip(), work
    raise AssertionError("the sequence has no branch for this word")


def load_text(word_bits, memory, address):
    size, word_bytes = memory[address], word_bits // 8
    words = (memory[address + word_bytes + at] for at in range(0, size, word_bytes))
    return b"".join(word.to_bytes(word_bytes, "little") for word in words)[:size].decode()


def used_bits(row):
    """Returns where an immediate's tag and fields end."""
    tops = re.findall(r"in bits? (?:\d+-)?(\d+)", row)
    return max([len(row.split()[2].replace("none", ""))] + [int(top) + 1 for top in tops])


def runs_to_top(parts, name, word_bits):
    return any(row.split()[0] == name and used_bits(row) == word_bits for row in parts["Encodings"])


def without_ranges(kinds):
    """Hides how each integer was declared, so that only the report can say how to read it."""
    return {name: ["integer" if is_integer(kind) else kind for kind in fields]
            for name, fields in kinds.items()}


def decode(types, kinds, word_bits, memory, type_name, word, is_cut):
    """A word is cut if it comes from a field that has only some of its bits."""
    name, _ = recognize(types[type_name]["Test sequence"], word, memory.__getitem__)
    row = next(row for row in types[type_name]["Encodings"] if row.split()[0] == name)
    _, storage, tag, *contents = row.split(None, 3)
    address = word - (0 if tag == "none" else int(tag, 2))
    places = [part for part in "".join(contents).split(", ") if part and "header" not in part]

    # A word that's shared has zeros above its highest field.
    tops = collections.Counter()
    for offset, top in re.findall(r"at \+(\d+) bits? (?:\d+-)?(\d+)", row):
        tops[int(offset)] = max(tops[int(offset)], int(top))
    assert all(memory[address + offset] < 2 << top for offset, top in tops.items())

    # So does an immediate.
    if storage == "immediate":
        assert word < 1 << used_bits(row), f"{name} has stray bits"

    fields = []
    for kind, place in zip(kinds[name], places, strict=True):
        width = word_bits
        if whole := re.search(WHOLE_WORDS, place):
            start, words = address + int(whole[1]), range(int(whole[3] or 1))
            stored = sum(memory[start + at * word_bits // 8] << at * word_bits for at in words)
            width = int(whole[2] or len(words) * word_bits)
            assert stored < 1 << width, f"{name} has stray bits"
        elif found := re.search(r"at \+(\d+) bits? (\d+)(?:-(\d+))?$", place):
            stored = memory[address + int(found[1])] % (2 << int(found[3] or found[2])) >> int(found[2])
            width = int(found[3] or found[2]) + 1 - int(found[2])
            met["shared", storage, word_bits] += 1
        elif found := re.search(r"in bits? (\d+)(?:-(\d+))?$", place):
            low, top = int(found[1]), int(found[2] or found[1])
            if is_cut and top == word_bits - 1:
                top = types[type_name].get("cut sign", top)
            stored, width = word % (2 << top) >> low, top + 1 - low
        else:
            assert place.endswith("in no bits"), place
            stored = 0

        met[kind, storage, word_bits] += 1
        if is_type(kind):
            stored = decode(types, kinds, word_bits, memory, kind, stored, width < word_bits)
            if stored[1][-1:] == [-8] and runs_to_top(types[kind], stored[0], word_bits):
                met["held sign", storage == "immediate", width == word_bits, word_bits] += 1
        elif kind == "text":
            stored = load_text(word_bits, memory, stored)
        elif kind == "char":
            stored = chr(stored)
        elif kind in FLOATS:
            stored = stored.to_bytes(struct.calcsize(FLOATS[kind]), "little")
        elif place.startswith("signed"):
            half = 1 << width - 1
            stored = (stored ^ half) - half
            if whole and stored < 0:
                met["sign in whole words", width, word_bits] += 1
        elif found := re.match(r"\(\w+ ([-+]) (\d+)\)", place):
            stored -= int(found[1] + found[2])
        fields.append(stored)
    return name, fields


def width_of(types, kind):
    """Returns a field's bits, or None if it may be a reference."""
    if is_type(kind):
        rows = types[kind]["Encodings"][1:]
        if any(row.split()[1] != "immediate" for row in rows):
            return None
        return max(map(used_bits, rows))
    if kind in NAMED_WIDTHS:
        return NAMED_WIDTHS[kind]
    low, high = ends(kind)
    return (high - low).bit_length()


def lay_out(word_bits, header_bits, widths, packs):
    """Returns each word of an object, as the widths of what's in it by name, lowest first."""
    words, small = [{"header": header_bits}] if header_bits else [], {}
    for name, width in widths.items():
        if packs and width is not None and width < word_bits:
            small[name] = width
        else:
            words += [{name: word_bits}] * math.ceil((width or 1) / word_bits)
    for name in sorted(filter(small.get, small), key=lambda name: -small[name]):
        roomy = [word for word in words if sum(word.values()) + small[name] <= word_bits]
        if roomy:
            roomy[0][name] = small[name]
        else:
            words.append({name: small[name]})
    return words


def place_of(word_bits, words, name, signed_width):
    held_in = [at for at, word in enumerate(words) if name in word]
    if not held_in:
        return "in no bits"
    word, start = words[held_in[0]], f"at +{held_in[0] * word_bits // 8}"
    if len(word) == 1 and signed_width and signed_width % word_bits:
        low_bits = "low 1 bit" if signed_width == 1 else f"low {signed_width} bits"
        return f"{start} ({low_bits}{f' of {len(held_in)} words' * (len(held_in) > 1)})"
    if len(word) == 1:
        return start + f" ({len(held_in)} words)" * (len(held_in) > 1)
    low = sum(list(word.values())[:list(word).index(name)])
    return f"{start} bit {low}" if word[name] == 1 else f"{start} bits {low}-{low + word[name] - 1}"


def best_object(machine, header_bits, is_loaded, widths, created, inspected):
    """Returns an object's words, and what it costs apart from recognizing it."""
    def cost(words):
        prices = machine.prices
        shifting = prices["shift"] * sum([name] not in map(list, words) for name in widths)
        loads = sum("header" not in word or (len(word) > 1 and not is_loaded) for word in words)
        return (created * (prices["allocate"] + len(words) * prices["store"] + shifting)
                + inspected * (loads * prices["load"] + shifting)) if widths else 0

    plain, packed = (lay_out(machine.word_bits, header_bits, widths, packs)
                     for packs in (False, machine.packs))
    words = packed if 0 < len(packed) < len(plain) and cost(packed) <= cost(plain) else plain
    return words, cost(words)


def spacing(machine, words):
    """Returns how many bytes apart such objects lie, if each address has zeros in its spare bits."""
    last_byte = len(words) * machine.word_bits // 8 - 1
    return (last_byte | 2 ** machine.tag_bits - 1) + 1


def least_branching(prices, counts):
    counts = sorted(counts, reverse=True)
    return min(
        sum(count * min(at + 1, tested) * prices["test"] for at, count in enumerate(counts))
        + sum(counts[tested:]) * prices["jump"] * (tested < len(counts) - 1)
        for tested in range(len(counts)))


def cost_as_immediates(kinds, machine, types, rows):
    """Returns what a type would cost as all immediates, or None if it has more values than words."""
    words, shifts, counts = 0, 0, []
    for name, created, inspected, *_ in rows:
        widths = [width_of(types, kind) for kind in kinds[name]]
        words += math.inf if None in widths else 2 ** sum(widths)
        shifts += (int(created) + int(inspected)) * len(widths)
        counts.append(int(inspected))
    if words > 2 ** machine.word_bits:
        return None
    return shifts * machine.prices["shift"] + least_branching(machine.prices, counts)


def check_costs(text, kinds, machine, types, type_name):
    word_bits, prices, parts = machine.word_bits, machine.prices, types[type_name]
    lines = parts["Costs"][1:]
    mask = re.search(r"jump on word & (\w+)", "\n".join(parts["Test sequence"]))
    if mask and (entries := int(mask[1], 16) + 1) > 4096:
        note = lines.pop().strip()
        assert note == f"The jump table on the word has {entries:,} entries, and its size isn't priced."

    about_holders = lines.pop().strip() if "its holders" in lines[-1] else None
    has_objects = any(row.split()[1] != "immediate" for row in parts["Encodings"][1:])
    sizes = lines.pop(-2).strip() if machine.packs and has_objects else None
    *rows, total, saving, _ = (line.replace(",", "").split() for line in lines)
    header_bits = max((len(rows) - 1).bit_length(), 1)
    baseline, counts, size, unpacked = 0, [], 0, 0
    for encoding, (name, *numbers) in zip(parts["Encodings"][1:], rows, strict=True):
        created, inspected, tests, jumps, cost, _ = map(int, numbers)
        assert re.search(rf"^{name}\b.* created {created} inspected {inspected}$", text, re.M)
        _, storage, tag, *_ = encoding.split()
        header = re.search(r"header (\d+) at", encoding)
        word = 0 if tag == "none" else int(tag, 2)
        found, work = recognize(parts["Test sequence"], word, lambda _: int(header[1]))
        assert (found, work["test"], work["jump"]) == (name, tests, jumps)

        widths = {f"f{at}": width_of(types, kind) for at, kind in enumerate(kinds[name])}
        if storage == "immediate":
            own = (created + inspected) * len(widths) * prices["shift"]
        else:
            bits = header_bits if header else 0
            words, own = best_object(machine, bits, work["load"], widths, created, inspected)
            signed = {each: widths[each] for each, kind in zip(widths, kinds[name]) if is_signed(kind)}
            places = [place_of(word_bits, words, each, signed.get(each))
                      for each in ["header"] * bool(bits) + [*widths]]
            assert re.findall(r" ((?:at|in) [^,]+)", encoding) == places, f"{name} isn't {places}"
            if widths:
                size += created * spacing(machine, words)
                unpacked += created * spacing(machine, lay_out(word_bits, bits, widths, False))

        recognizing = sum(count * prices[step] for step, count in work.items())
        assert cost == own + inspected * recognizing, f"{name} doesn't cost {cost}"
        baseline += best_object(machine, header_bits, len(rows) > 1, widths, created, inspected)[1]
        counts.append(inspected)

    baseline += sum(counts) * prices["load"] * (len(counts) > 1) + least_branching(prices, counts)
    cost, with_headers = (sum(int(row[column]) for row in rows) for column in (-2, -1))
    assert total == ["(total)", str(cost), str(baseline)] and cost <= baseline == with_headers
    amount = "the same" if cost == baseline else f"{(baseline - cost) * 1000 // baseline / 10}% less"
    assert " ".join(saving).startswith(f"This costs {amount} "), saving
    expected = f"Its objects take {size:,} bytes, and would take {unpacked:,} unpacked."
    assert sizes in (None, expected), f"{machine} should give: {expected}"

    is_held = any(type_name in fields for fields in kinds.values())
    as_immediates = cost_as_immediates(kinds, machine, types, rows)
    met["as immediates", is_held, has_objects, as_immediates is not None] += 1
    expected = None
    if is_held and has_objects and as_immediates is not None:
        expected = f"As all immediates it would cost {as_immediates:,}, and its holders might cost less."
    assert about_holders == expected, f"{type_name} should say: {expected}"


def check_extended(word_bits, kinds, plain, extended):
    """Apart from their samples' words, the reports differ only in where a signed last field ends,
    in a whole word and in a field that has only some of it."""
    def to_top(found):
        low, top = int(found[2]), word_bits - 1
        return found[1] + (f"bit {top}" if low == top else f"bits {low}-{top}")

    def without_words(report):
        return re.sub(r"(?m)^( +(?:word|at \w+) )([ \w]+)$",
                      lambda found: found[1] + re.sub(r"\w", "x", found[2]), report)

    expected = re.sub(r"(?m)(signed \w+ in )bits? (\d+)(?:-\d+)?$", to_top, plain)
    types = sections(plain)
    shown_with_bits = {kinds[row.split()[0]][int(at)]
                       for parts in types.values() for row in parts["Encodings"]
                       for at in re.findall(r"\bf(\d+) (?:in|at \+\d+) bit", row)}
    for name, parts in types.items():
        width = width_of(types, name)
        extends = any(re.search(r"signed \w+ in [^,]+$", row) for row in parts["Encodings"])
        if width is not None and width < word_bits and extends and name in shown_with_bits:
            note = ("    Where a field has only some bits of this word, "
                    f"the sign ends at bit {width - 1}, not {word_bits - 1}.\n")
            end = expected.index("\n  Test sequence", expected.index(f"\ntype {name}\n"))
            expected = expected[:end] + note + expected[end:]
    assert without_words(extended) == without_words(expected)


def run(options, text):
    return subprocess.run([os.environ["PROGRAM"], *options], input=text, encoding="utf-8",
                          capture_output=True, check=True).stdout


def follow(seed, packs, extends_signs):
    """Returns how many samples were decoded."""
    machine, source = inputs.random_case(seed, packs, favors_signed=extends_signs)
    text, kinds, word_bits = source.text(), source.kinds, machine.word_bits
    report = run(machine.options(), text)
    types = sections(report)
    for type_name in types:
        check_costs(text, kinds, machine, types, type_name)

    if extends_signs:
        extended = run(machine.options() + ["--sign-extend"], text)
        check_extended(word_bits, kinds, report, extended)
        types = sections(extended)

    count, undeclared = 0, without_ranges(kinds)
    for type_name, parts in types.items():
        values = []
        for line in parts["Samples"]:
            label, *rest = line.split()
            if label == "word":
                word = int(rest[0], 16)
            elif label == "at":
                for at, stored in enumerate(rest[1:]):
                    memory[int(rest[0], 16) + at * word_bits // 8] = int(stored, 16)
            elif label == "decoded":
                value = decode(types, undeclared, word_bits, memory, type_name, word, is_cut=False)
                shown, _ = line.split(None, 1)[1].rsplit(", after ", 1)
                assert value == read_literal(kinds, type_name, sample), f"{sample} came back as {value}"
                assert shown == sample, f"{sample} is said to decode as {shown}"
                values.append(value)
            else:
                sample, memory = line.strip(), {}

        if given := source.samples.get(type_name):
            assert values == [read_literal(kinds, type_name, literal) for literal in given]
        count += len(values)
    return count


def check_huge_counts(word_bits, tag_bits):
    """The figures are exact with any number of spare bits, and counts near the limit."""
    machine, source = inputs.case_with_huge_counts(word_bits, tag_bits)
    types = sections(run(machine.options(), source.text()))
    for type_name in types:
        check_costs(source.text(), source.kinds, machine, types, type_name)


checked, met = 0, collections.Counter()
for seeds, options in BATCHES:
    for seed in seeds:
        try:
            checked += follow(seed, **options)
        except Exception as error:
            raise AssertionError(f"seed {seed} with {options}") from error

for word_bits in 16, 32, 64:
    for tag_bits in range(word_bits):
        check_huge_counts(word_bits, tag_bits)

assert checked > 10_000, f"only {checked} samples were checked"

# Each of these kinds was met in every place that it can be, on every size of word.
for kind, width in [("bool", 1), ("char", 21), ("f32", 32), ("f64", 64), ("text", math.inf),
                    ("shared", math.inf)]:
    for word_bits in 16, 32, 64:
        for storage in ["tagged", "header"] + ["immediate"] * (width <= word_bits):
            assert met[kind, storage, word_bits], f"no {storage} {kind} with {word_bits} bits"

# So was an extended negative number: in part of an immediate, and in part or all of an object's word.
for place in (True, False), (False, False), (False, True):
    for word_bits in 16, 32, 64:
        assert met[("held sign", *place, word_bits)], f"no held sign at {place} with {word_bits} bits"

# So was a negative number of every width, in whole words of an object.
for width in range(1, 65):
    for word_bits in 16, 32, 64:
        assert met["sign in whole words", width, word_bits], f"no i{width} with {word_bits} bits"

# So were types with objects, held or not, that could and couldn't have been all immediates.
for is_held in False, True:
    for could_be in False, True:
        assert met["as immediates", is_held, True, could_be] >= 10
