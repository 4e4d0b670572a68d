#!/usr/bin/env python3
"""Decodes each printed sample using only the printed encodings and test sequences, as a person
who implemented them would, on random types and machines. Works out the printed costs from them
too, by README.md's table, and each object's layout by its rules, with and without --pack. Checks
that --sign-extend changes only what it should."""
import collections
import math
import os
import re
import struct
import subprocess

from follow import inputs
from follow.kinds import FLOATS, NAMED_WIDTHS, ends, is_integer, is_signed, is_type
from follow.literals import read_literal
from follow.reports import read_report

BATCHES = [
    (range(0, 300), dict(packs=False, extends_signs=False)),
    (range(300, 600), dict(packs=True, extends_signs=False)),
    (range(600, 750), dict(packs=True, extends_signs=True)),
    (range(750, 900), dict(packs=False, extends_signs=True)),
]


def recognize(lines, word, load):
    """Runs a test sequence, and returns the name that it arrives at, and the work that it took."""
    values, skip_below, work = {"word": word}, None, collections.Counter()
    for line in lines:
        indent, line = len(line) - len(line.lstrip()), line.strip()
        if skip_below is not None and indent > skip_below:
            continue
        skip_below = None
        if line.startswith("header = "):
            values["header"] = eval(line.removeprefix("header = "), {"load": load}, values)
            work["load"] += 1
            continue
        head, name = line.split(":")
        if head.startswith("jump on "):
            table, taken = head.removeprefix("jump on "), True
            work["jump"] += 1
        elif head.startswith("if "):
            taken = eval(head[3:], {}, values)
            work["test"] += 1
        elif head in ("always", "otherwise"):
            taken = True
        elif table == "header":
            taken = int(head) == values["header"]
        else:
            taken = re.fullmatch(head.replace("x", "."), f"{eval(table, {}, values):0{len(head)}b}")
        if not taken:
            skip_below = indent
        elif name:
            return name.strip(), work
    raise AssertionError("the sequence has no branch for this word")


def load_text(word_bits, memory, address):
    size, word_bytes = memory[address], word_bits // 8
    words = (memory[address + word_bytes + at] for at in range(0, size, word_bytes))
    return b"".join(word.to_bytes(word_bytes, "little") for word in words)[:size].decode()


def without_ranges(kinds):
    """Hides how each integer was declared, so that only the report can say how to read it."""
    return {name: ["integer" if is_integer(kind) else kind for kind in fields]
            for name, fields in kinds.items()}


def decode(types, kinds, word_bits, memory, type_name, word, is_cut):
    """A word is cut if it comes from a field that has only some of its bits."""
    shown = types[type_name]
    name, _ = recognize(shown.test_sequence, word, memory.__getitem__)
    encoding = shown.encodings[name]
    address = word - encoding.tag

    # A word that's shared has zeros above its highest field.
    used = collections.Counter()
    for place in encoding.places:
        if place.shares_word:
            used[place.offset] = max(used[place.offset], place.end)
    assert all(memory[address + offset] < 1 << bits for offset, bits in used.items())

    # So does an immediate.
    if encoding.storage == "immediate":
        assert word < 1 << encoding.used_bits, f"{name} has stray bits"

    fields = []
    for kind, place in zip(kinds[name], encoding.fields, strict=True):
        if is_cut and place.end == word_bits and shown.cut_sign_bit is not None:
            place = place._replace(width=shown.cut_sign_bit + 1 - place.low_bit)
        if place.whole_words:
            start, words = address + place.offset, range(place.whole_words)
            stored = sum(memory[start + at * word_bits // 8] << at * word_bits for at in words)
            assert stored < 1 << place.width, f"{name} has stray bits"
        elif place.shares_word:
            stored = memory[address + place.offset] % (1 << place.end) >> place.low_bit
            met["shared", encoding.storage, word_bits] += 1
        else:
            stored = word % (1 << place.end) >> place.low_bit

        met[kind, encoding.storage, word_bits] += 1
        if is_type(kind):
            is_whole = place.width == word_bits
            stored = decode(types, kinds, word_bits, memory, kind, stored, not is_whole)
            if stored[1][-1:] == [-8] and types[kind].encodings[stored[0]].used_bits == word_bits:
                met["held sign", encoding.storage == "immediate", is_whole, word_bits] += 1
        elif kind == "text":
            stored = load_text(word_bits, memory, stored)
        elif kind == "char":
            stored = chr(stored)
        elif kind in FLOATS:
            stored = stored.to_bytes(struct.calcsize(FLOATS[kind]), "little")
        elif place.is_signed:
            half = 1 << place.width - 1
            stored = (stored ^ half) - half
            if place.whole_words and stored < 0:
                met["sign in whole words", place.width, word_bits] += 1
        elif found := re.match(r"\(\w+ ([-+]) (\d+)\)", place.label):
            stored -= int(found[1] + found[2])
        fields.append(stored)
    return name, fields


def width_of(types, kind):
    """Returns a field's bits, or None if it may be a reference."""
    if is_type(kind):
        if types[kind].has_objects:
            return None
        return max(encoding.used_bits for encoding in types[kind].encodings.values())
    if kind in NAMED_WIDTHS:
        return NAMED_WIDTHS[kind]
    low, high = ends(kind)
    return (high - low).bit_length()


def field_widths(source, types, name):
    return {field: width_of(types, kind) for field, kind in source.fields(name).items()}


def header_width(alternatives):
    return max((alternatives - 1).bit_length(), 1)


def lay_out(word_bits, header_bits, widths, packs):
    """Returns each word of an object, as the widths of what's in it by name, lowest first."""
    words, small = [{"header": header_bits}] if header_bits else [], {}
    for name, width in widths.items():
        if packs and width is not None and width < word_bits:
            small[name] = width
        else:
            words += [{name: word_bits}] * math.ceil((width or 1) / word_bits)
    for name in sorted(filter(small.get, small), key=lambda name: -small[name]):
        roomy = [word for word in words if sum(word.values()) + small[name] <= word_bits]
        if roomy:
            roomy[0][name] = small[name]
        else:
            words.append({name: small[name]})
    return words


def place_of(word_bits, words, name, signed_width):
    held_in = [at for at, word in enumerate(words) if name in word]
    if not held_in:
        return "in no bits"
    word, start = words[held_in[0]], f"at +{held_in[0] * word_bits // 8}"
    if len(word) == 1 and signed_width and signed_width % word_bits:
        low_bits = "low 1 bit" if signed_width == 1 else f"low {signed_width} bits"
        return f"{start} ({low_bits}{f' of {len(held_in)} words' * (len(held_in) > 1)})"
    if len(word) == 1:
        return start + f" ({len(held_in)} words)" * (len(held_in) > 1)
    low = sum(list(word.values())[:list(word).index(name)])
    return f"{start} bit {low}" if word[name] == 1 else f"{start} bits {low}-{low + word[name] - 1}"


def best_object(machine, header_bits, is_loaded, widths, created, inspected):
    """Returns an object's words, and what it costs apart from recognizing it."""
    def cost(words):
        prices = machine.prices
        shifting = prices["shift"] * sum([name] not in map(list, words) for name in widths)
        loads = sum("header" not in word or (len(word) > 1 and not is_loaded) for word in words)
        return (created * (prices["allocate"] + len(words) * prices["store"] + shifting)
                + inspected * (loads * prices["load"] + shifting)) if widths else 0

    plain, packed = (lay_out(machine.word_bits, header_bits, widths, packs)
                     for packs in (False, machine.packs))
    words = packed if 0 < len(packed) < len(plain) and cost(packed) <= cost(plain) else plain
    return words, cost(words)


def spacing(machine, words):
    """Returns how many bytes apart such objects lie, if each address has zeros in its spare bits."""
    last_byte = len(words) * machine.word_bits // 8 - 1
    return (last_byte | 2 ** machine.tag_bits - 1) + 1


def least_branching(prices, counts):
    counts = sorted(counts, reverse=True)
    return min(
        sum(count * min(at + 1, tested) * prices["test"] for at, count in enumerate(counts))
        + sum(counts[tested:]) * prices["jump"] * (tested < len(counts) - 1)
        for tested in range(len(counts)))


def cost_with_headers(machine, widths, counts):
    """`widths` has the widths of the fields of each of a type's alternatives."""
    bits, is_loaded = header_width(len(widths)), len(widths) > 1
    objects = sum(best_object(machine, bits, is_loaded, fields, *counts[name])[1]
                  for name, fields in widths.items())
    inspections = [counts[name][1] for name in widths]
    loads = sum(inspections) * machine.prices["load"] * is_loaded
    return objects + loads + least_branching(machine.prices, inspections)


def cost_as_immediates(machine, widths, counts):
    """Returns None if the type has more values than there are words."""
    values = sum(math.inf if None in fields.values() else 2 ** sum(fields.values())
                 for fields in widths.values())
    if values > 2 ** machine.word_bits:
        return None
    shifts = sum(sum(counts[name]) * len(fields) for name, fields in widths.items())
    inspections = [counts[name][1] for name in widths]
    return shifts * machine.prices["shift"] + least_branching(machine.prices, inspections)


class TypeChecker:
    """Compares what the report says of one type with what README.md's rules give."""

    def __init__(self, machine, source, types, type_name):
        self.machine, self.source, self.shown = machine, source, types[type_name]
        self.widths = {name: field_widths(source, types, name) for name in self.shown.encodings}
        self.is_held = any(type_name in kinds for kinds in source.kinds.values())
        self.as_immediates = cost_as_immediates(machine, self.widths, source.counts)
        self.work = {name: self.work_to_recognize(name) for name in self.shown.encodings}

    def work_to_recognize(self, name):
        encoding = self.shown.encodings[name]
        found, work = recognize(self.shown.test_sequence, encoding.tag,
                                load=lambda _: encoding.header_value)
        assert found == name, f"{name} is recognized as {found}"
        return work

    def header_bits(self, name):
        return header_width(len(self.widths)) if self.shown.encodings[name].header else None

    def object_of(self, name):
        return best_object(self.machine, self.header_bits(name), self.work[name]["load"],
                           self.widths[name], *self.source.counts[name])

    def check_all(self):
        assert list(self.shown.costs) == list(self.shown.encodings)
        for name, encoding in self.shown.encodings.items():
            if encoding.storage != "immediate":
                self.check_layout(name)
            self.check_cost(name)
        self.check_totals()
        self.check_saving()
        self.check_note("bytes", self.bytes_note())
        self.check_note("holders", self.holders_note())
        self.check_note("table", self.table_note())

    def check_layout(self, name):
        encoding, widths = self.shown.encodings[name], self.widths[name]
        words, _ = self.object_of(name)
        signed = {field: widths[field] for field, kind in self.source.fields(name).items()
                  if is_signed(kind)}
        expected = [place_of(self.machine.word_bits, words, part, signed.get(part))
                    for part in ["header"] * bool(encoding.header) + [*widths]]
        assert [place.where for place in encoding.places] == expected, f"{name} isn't {expected}"

    def check_cost(self, name):
        row, work, prices = self.shown.costs[name], self.work[name], self.machine.prices
        assert (row.created, row.inspected) == self.source.counts[name]
        assert (row.tests, row.jumps) == (work["test"], work["jump"])
        if self.shown.encodings[name].storage == "immediate":
            own = (row.created + row.inspected) * len(self.widths[name]) * prices["shift"]
        else:
            _, own = self.object_of(name)
        recognizing = sum(count * prices[step] for step, count in work.items())
        assert row.cost == own + row.inspected * recognizing, f"{name} doesn't cost {row.cost}"

    def check_totals(self):
        cost = sum(row.cost for row in self.shown.costs.values())
        with_headers = sum(row.with_headers for row in self.shown.costs.values())
        baseline = cost_with_headers(self.machine, self.widths, self.source.counts)
        assert self.shown.totals == (cost, baseline) and cost <= baseline == with_headers

    def check_saving(self):
        (cost, baseline), note = self.shown.totals, self.shown.notes["saving"]
        saved = baseline - cost
        amount = f"{saved * 1000 // baseline / 10}% less" if saved else "the same"
        assert note.startswith(f"This costs {amount} "), note

    def check_note(self, subject, expected):
        assert self.shown.notes[subject] == expected, f"the note on {subject} should be: {expected}"

    def bytes_note(self):
        if not (self.machine.packs and self.shown.has_objects):
            return None
        size, unpacked = 0, 0
        for name, widths in self.widths.items():
            if widths and self.shown.encodings[name].storage != "immediate":
                (created, _), (words, _) = self.source.counts[name], self.object_of(name)
                plain = lay_out(self.machine.word_bits, self.header_bits(name), widths, packs=False)
                size += created * spacing(self.machine, words)
                unpacked += created * spacing(self.machine, plain)
        return f"Its objects take {size:,} bytes, and would take {unpacked:,} unpacked."

    def holders_note(self):
        if not (self.is_held and self.shown.has_objects) or self.as_immediates is None:
            return None
        return (f"As all immediates it would cost {self.as_immediates:,}, "
                "and its holders might cost less.")

    def table_note(self):
        mask = re.search(r"jump on word & (\w+)", "\n".join(self.shown.test_sequence))
        if not mask or (entries := int(mask[1], 16) + 1) <= 4096:
            return None
        return f"The jump table on the word has {entries:,} entries, and its size isn't priced."


def check_extended(word_bits, kinds, types, plain, extended):
    """Apart from their samples' words, the reports differ only in where a signed last field ends,
    in a whole word and in a field that has only some of it. `types` is what `plain` says."""
    def to_top(found):
        low, top = int(found[2]), word_bits - 1
        return found[1] + (f"bit {top}" if low == top else f"bits {low}-{top}")

    def without_words(report):
        return re.sub(r"(?m)^( +(?:word|at \w+) )([ \w]+)$",
                      lambda found: found[1] + re.sub(r"\w", "x", found[2]), report)

    expected = re.sub(r"(?m)(signed \w+ in )bits? (\d+)(?:-\d+)?$", to_top, plain)
    shown_with_bits = {kind for shown in types.values()
                       for name, encoding in shown.encodings.items()
                       for kind, place in zip(kinds[name], encoding.fields)
                       if place.width and not place.whole_words}
    for name, shown in types.items():
        width = width_of(types, name)
        extends = any(encoding.fields and encoding.fields[-1].is_signed
                      for encoding in shown.encodings.values())
        if width is not None and width < word_bits and extends and name in shown_with_bits:
            note = ("    Where a field has only some bits of this word, "
                    f"the sign ends at bit {width - 1}, not {word_bits - 1}.\n")
            end = expected.index("\n  Test sequence", expected.index(f"\ntype {name}\n"))
            expected = expected[:end] + note + expected[end:]
    assert without_words(extended) == without_words(expected)


def run(options, text):
    return subprocess.run([os.environ["PROGRAM"], *options], input=text, encoding="utf-8",
                          capture_output=True, check=True).stdout


def check_types(machine, source, types):
    for type_name, shown in types.items():
        checker = TypeChecker(machine, source, types, type_name)
        checker.check_all()
        could_be = checker.as_immediates is not None
        met["as immediates", checker.is_held, shown.has_objects, could_be] += 1


def follow(seed, packs, extends_signs):
    """Returns how many samples were decoded."""
    machine, source = inputs.random_case(seed, packs, favors_signed=extends_signs)
    text, kinds, word_bits = source.text(), source.kinds, machine.word_bits
    report = run(machine.options(), text)
    types = read_report(report, word_bits)
    check_types(machine, source, types)

    if extends_signs:
        extended = run(machine.options() + ["--sign-extend"], text)
        check_extended(word_bits, kinds, types, report, extended)
        types = read_report(extended, word_bits)

    count, undeclared = 0, without_ranges(kinds)
    for type_name, shown in types.items():
        values = []
        for literal, word, memory, decoded in shown.samples:
            value = decode(types, undeclared, word_bits, memory, type_name, word, is_cut=False)
            assert value == read_literal(kinds, type_name, literal), f"{literal} came back as {value}"
            assert decoded == literal, f"{literal} is said to decode as {decoded}"
            values.append(value)

        if given := source.samples.get(type_name):
            assert values == [read_literal(kinds, type_name, literal) for literal in given]
        count += len(values)
    return count


def check_huge_counts(word_bits, tag_bits):
    """The figures are exact with any number of spare bits, and counts near the limit."""
    machine, source = inputs.case_with_huge_counts(word_bits, tag_bits)
    check_types(machine, source, read_report(run(machine.options(), source.text()), word_bits))


checked, met = 0, collections.Counter()
for seeds, options in BATCHES:
    for seed in seeds:
        try:
            checked += follow(seed, **options)
        except Exception as error:
            raise AssertionError(f"seed {seed} with {options}") from error

for word_bits in 16, 32, 64:
    for tag_bits in range(word_bits):
        check_huge_counts(word_bits, tag_bits)

assert checked > 10_000, f"only {checked} samples were checked"

# Each of these kinds was met in every place that it can be, on every size of word.
for kind, width in [("bool", 1), ("char", 21), ("f32", 32), ("f64", 64), ("text", math.inf),
                    ("shared", math.inf)]:
    for word_bits in 16, 32, 64:
        for storage in ["tagged", "header"] + ["immediate"] * (width <= word_bits):
            assert met[kind, storage, word_bits], f"no {storage} {kind} with {word_bits} bits"

# So was an extended negative number: in part of an immediate, and in part or all of an object's word.
for place in (True, False), (False, False), (False, True):
    for word_bits in 16, 32, 64:
        assert met[("held sign", *place, word_bits)], f"no held sign at {place} with {word_bits} bits"

# So was a negative number of every width, in whole words of an object.
for width in range(1, 65):
    for word_bits in 16, 32, 64:
        assert met["sign in whole words", width, word_bits], f"no i{width} with {word_bits} bits"

# So were types with objects, held or not, that could and couldn't have been all immediates.
for is_held in False, True:
    for could_be in False, True:
        assert met["as immediates", is_held, True, could_be] >= 10
