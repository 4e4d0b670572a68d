#!/usr/bin/env python3
"""Decodes each printed sample using only the printed encodings and test sequences, as a person
who implemented them would, on random types and machines. Works out the printed costs from them
too, by README.md's table, and each object's layout by its rules, with and without --pack. Checks
that --sign-extend changes only what it should."""
import math
import os
import re
import subprocess

from follow import inputs
from follow.coverage import Coverage
from follow.decoding import Decoder, recognize, without_ranges
from follow.kinds import NAMED_WIDTHS, integer_width, is_signed, is_type
from follow.literals import read_literal
from follow.reports import read_report

BATCHES = [
    (range(0, 300), dict(packs=False, extends_signs=False)),
    (range(300, 600), dict(packs=True, extends_signs=False)),
    (range(600, 750), dict(packs=True, extends_signs=True)),
    (range(750, 900), dict(packs=False, extends_signs=True)),
]


def width_of(types, kind):
    """Returns a field's bits, or None if it may be a reference."""
    if is_type(kind):
        if types[kind].has_objects:
            return None
        return max(encoding.used_bits for encoding in types[kind].encodings.values())
    return NAMED_WIDTHS[kind] if kind in NAMED_WIDTHS else integer_width(kind)


def field_widths(source, types, name):
    return {field: width_of(types, kind) for field, kind in source.fields(name).items()}


def header_width(alternatives):
    return max((alternatives - 1).bit_length(), 1)


def lay_out(word_bits, header_bits, widths, packs):
    """Returns each word of an object, as the widths of what's in it by name, lowest first."""
    words, small = [{"header": header_bits}] if header_bits else [], {}
    for name, width in widths.items():
        if packs and width is not None and width < word_bits:
            small[name] = width
        else:
            words += [{name: word_bits}] * math.ceil((width or 1) / word_bits)
    for name in sorted(filter(small.get, small), key=lambda name: -small[name]):
        roomy = [word for word in words if sum(word.values()) + small[name] <= word_bits]
        if roomy:
            roomy[0][name] = small[name]
        else:
            words.append({name: small[name]})
    return words


def place_of(word_bits, words, name, signed_width):
    held_in = [at for at, word in enumerate(words) if name in word]
    if not held_in:
        return "in no bits"
    word, start = words[held_in[0]], f"at +{held_in[0] * word_bits // 8}"
    if len(word) == 1 and signed_width and signed_width % word_bits:
        low_bits = "low 1 bit" if signed_width == 1 else f"low {signed_width} bits"
        return f"{start} ({low_bits}{f' of {len(held_in)} words' * (len(held_in) > 1)})"
    if len(word) == 1:
        return start + f" ({len(held_in)} words)" * (len(held_in) > 1)
    low = sum(list(word.values())[:list(word).index(name)])
    return f"{start} bit {low}" if word[name] == 1 else f"{start} bits {low}-{low + word[name] - 1}"


def best_object(machine, header_bits, is_loaded, widths, created, inspected):
    """Returns an object's words, and what it costs apart from recognizing it."""
    def cost(words):
        prices = machine.prices
        shifting = prices["shift"] * sum([name] not in map(list, words) for name in widths)
        loads = sum("header" not in word or (len(word) > 1 and not is_loaded) for word in words)
        return (created * (prices["allocate"] + len(words) * prices["store"] + shifting)
                + inspected * (loads * prices["load"] + shifting)) if widths else 0

    plain, packed = (lay_out(machine.word_bits, header_bits, widths, packs)
                     for packs in (False, machine.packs))
    words = packed if 0 < len(packed) < len(plain) and cost(packed) <= cost(plain) else plain
    return words, cost(words)


def spacing(machine, words):
    """Returns how many bytes apart such objects lie, if each address has zeros in its spare bits."""
    last_byte = len(words) * machine.word_bits // 8 - 1
    return (last_byte | 2 ** machine.tag_bits - 1) + 1


def least_branching(prices, counts):
    counts = sorted(counts, reverse=True)
    return min(
        sum(count * min(at + 1, tested) * prices["test"] for at, count in enumerate(counts))
        + sum(counts[tested:]) * prices["jump"] * (tested < len(counts) - 1)
        for tested in range(len(counts)))


def cost_with_headers(machine, widths, counts):
    """`widths` has the widths of the fields of each of a type's alternatives."""
    bits, is_loaded = header_width(len(widths)), len(widths) > 1
    objects = sum(best_object(machine, bits, is_loaded, fields, *counts[name])[1]
                  for name, fields in widths.items())
    inspections = [counts[name][1] for name in widths]
    loads = sum(inspections) * machine.prices["load"] * is_loaded
    return objects + loads + least_branching(machine.prices, inspections)


def cost_as_immediates(machine, widths, counts):
    """Returns None if the type has more values than there are words."""
    values = sum(math.inf if None in fields.values() else 2 ** sum(fields.values())
                 for fields in widths.values())
    if values > 2 ** machine.word_bits:
        return None
    shifts = sum(sum(counts[name]) * len(fields) for name, fields in widths.items())
    inspections = [counts[name][1] for name in widths]
    return shifts * machine.prices["shift"] + least_branching(machine.prices, inspections)


class TypeChecker:
    """Compares what the report says of one type with what README.md's rules give."""

    def __init__(self, machine, source, types, type_name):
        self.machine, self.source, self.shown = machine, source, types[type_name]
        self.widths = {name: field_widths(source, types, name) for name in self.shown.encodings}
        self.is_held = any(type_name in kinds for kinds in source.kinds.values())
        self.as_immediates = cost_as_immediates(machine, self.widths, source.counts)
        self.work = {name: self.work_to_recognize(name) for name in self.shown.encodings}

    def work_to_recognize(self, name):
        encoding = self.shown.encodings[name]
        found, work = recognize(self.shown.test_sequence, encoding.tag,
                                load=lambda _: encoding.header_value)
        assert found == name, f"{name} is recognized as {found}"
        return work

    def header_bits(self, name):
        return header_width(len(self.widths)) if self.shown.encodings[name].header else None

    def object_of(self, name):
        return best_object(self.machine, self.header_bits(name), self.work[name]["load"],
                           self.widths[name], *self.source.counts[name])

    def check_all(self):
        assert list(self.shown.costs) == list(self.shown.encodings)
        for name, encoding in self.shown.encodings.items():
            if encoding.storage != "immediate":
                self.check_layout(name)
            self.check_cost(name)
        self.check_totals()
        self.check_saving()
        self.check_note("bytes", self.bytes_note())
        self.check_note("holders", self.holders_note())
        self.check_note("table", self.table_note())

    def check_layout(self, name):
        encoding, widths = self.shown.encodings[name], self.widths[name]
        words, _ = self.object_of(name)
        signed = {field: widths[field] for field, kind in self.source.fields(name).items()
                  if is_signed(kind)}
        expected = [place_of(self.machine.word_bits, words, part, signed.get(part))
                    for part in ["header"] * bool(encoding.header) + [*widths]]
        assert [place.where for place in encoding.places] == expected, f"{name} isn't {expected}"

    def check_cost(self, name):
        row, work, prices = self.shown.costs[name], self.work[name], self.machine.prices
        assert (row.created, row.inspected) == self.source.counts[name]
        assert (row.tests, row.jumps) == (work["test"], work["jump"])
        if self.shown.encodings[name].storage == "immediate":
            own = (row.created + row.inspected) * len(self.widths[name]) * prices["shift"]
        else:
            _, own = self.object_of(name)
        recognizing = sum(count * prices[step] for step, count in work.items())
        assert row.cost == own + row.inspected * recognizing, f"{name} doesn't cost {row.cost}"

    def check_totals(self):
        cost = sum(row.cost for row in self.shown.costs.values())
        with_headers = sum(row.with_headers for row in self.shown.costs.values())
        baseline = cost_with_headers(self.machine, self.widths, self.source.counts)
        assert self.shown.totals == (cost, baseline) and cost <= baseline == with_headers

    def check_saving(self):
        (cost, baseline), note = self.shown.totals, self.shown.notes["saving"]
        saved = baseline - cost
        amount = f"{saved * 1000 // baseline / 10}% less" if saved else "the same"
        assert note.startswith(f"This costs {amount} "), note

    def check_note(self, subject, expected):
        assert self.shown.notes[subject] == expected, f"the note on {subject} should be: {expected}"

    def bytes_note(self):
        if not (self.machine.packs and self.shown.has_objects):
            return None
        size, unpacked = 0, 0
        for name, widths in self.widths.items():
            if widths and self.shown.encodings[name].storage != "immediate":
                (created, _), (words, _) = self.source.counts[name], self.object_of(name)
                plain = lay_out(self.machine.word_bits, self.header_bits(name), widths, packs=False)
                size += created * spacing(self.machine, words)
                unpacked += created * spacing(self.machine, plain)
        return f"Its objects take {size:,} bytes, and would take {unpacked:,} unpacked."

    def holders_note(self):
        if not (self.is_held and self.shown.has_objects) or self.as_immediates is None:
            return None
        return (f"As all immediates it would cost {self.as_immediates:,}, "
                "and its holders might cost less.")

    def table_note(self):
        mask = re.search(r"jump on word & (\w+)", "\n".join(self.shown.test_sequence))
        if not mask or (entries := int(mask[1], 16) + 1) <= 4096:
            return None
        return f"The jump table on the word has {entries:,} entries, and its size isn't priced."


def check_extended(word_bits, kinds, types, plain, extended):
    """Apart from their samples' words, the reports differ only in where a signed last field ends,
    in a whole word and in a field that has only some of it. `types` is what `plain` says."""
    def to_top(found):
        low, top = int(found[2]), word_bits - 1
        return found[1] + (f"bit {top}" if low == top else f"bits {low}-{top}")

    def without_words(report):
        return re.sub(r"(?m)^( +(?:word|at \w+) )([ \w]+)$",
                      lambda found: found[1] + re.sub(r"\w", "x", found[2]), report)

    expected = re.sub(r"(?m)(signed \w+ in )bits? (\d+)(?:-\d+)?$", to_top, plain)
    shown_with_bits = {kind for shown in types.values()
                       for name, encoding in shown.encodings.items()
                       for kind, place in zip(kinds[name], encoding.fields)
                       if place.width and not place.whole_words}
    for name, shown in types.items():
        width = width_of(types, name)
        extends = any(encoding.fields and encoding.fields[-1].is_signed
                      for encoding in shown.encodings.values())
        if width is not None and width < word_bits and extends and name in shown_with_bits:
            note = ("    Where a field has only some bits of this word, "
                    f"the sign ends at bit {width - 1}, not {word_bits - 1}.\n")
            end = expected.index("\n  Test sequence", expected.index(f"\ntype {name}\n"))
            expected = expected[:end] + note + expected[end:]
    assert without_words(extended) == without_words(expected)


def check_samples(word_bits, source, types, type_name):
    """Each sample decodes to what it spells, and none that was written is left out. Returns their
    values."""
    undeclared, values = without_ranges(source.kinds), []
    for literal, word, memory, decoded in types[type_name].samples:
        value = Decoder(types, undeclared, word_bits, memory).decode(type_name, word)
        assert value == read_literal(source.kinds, type_name, literal), f"{literal} became {value}"
        assert decoded == literal, f"{literal} is said to decode as {decoded}"
        values.append(value)

    if given := source.samples.get(type_name):
        assert values == [read_literal(source.kinds, type_name, literal) for literal in given]
    return values


def run(options, text):
    return subprocess.run([os.environ["PROGRAM"], *options], input=text, encoding="utf-8",
                          capture_output=True, check=True).stdout


def check_types(coverage, machine, source, types):
    for type_name, shown in types.items():
        checker = TypeChecker(machine, source, types, type_name)
        checker.check_all()
        if shown.has_objects:
            coverage.add_type_with_objects(checker.is_held, checker.as_immediates is not None)


def follow(coverage, seed, packs, extends_signs):
    machine, source = inputs.random_case(seed, packs, favors_signed=extends_signs)
    report = run(machine.options(), source.text())
    types = read_report(report, machine.word_bits)
    check_types(coverage, machine, source, types)

    if extends_signs:
        extended = run(machine.options() + ["--sign-extend"], source.text())
        check_extended(machine.word_bits, source.kinds, types, report, extended)
        types = read_report(extended, machine.word_bits)

    for type_name in types:
        for value in check_samples(machine.word_bits, source, types, type_name):
            coverage.add_sample(machine.word_bits, source.kinds, types, value)


def check_huge_counts(coverage, word_bits, tag_bits):
    """The figures are exact with any number of spare bits, and counts near the limit."""
    machine, source = inputs.case_with_huge_counts(word_bits, tag_bits)
    report = run(machine.options(), source.text())
    check_types(coverage, machine, source, read_report(report, word_bits))


def main():
    coverage = Coverage()
    for seeds, options in BATCHES:
        for seed in seeds:
            try:
                follow(coverage, seed, **options)
            except Exception as error:
                raise AssertionError(f"seed {seed} with {options}") from error

    for word_bits in inputs.WORD_SIZES:
        for tag_bits in range(word_bits):
            check_huge_counts(coverage, word_bits, tag_bits)

    coverage.check()


if __name__ == "__main__":
    main()
