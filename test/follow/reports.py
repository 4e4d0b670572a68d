"""Reads a printed report into records, without judging what it says."""
import re
from typing import NamedTuple

BITS = r"bits? (\d+)(?:-(\d+))?"

# A field with words of its own: its offset, and then its bits and its words if they're given.
WHOLE_WORDS = r"at \+(\d+)(?: \((?:low (\d+) bits?(?: of )?)?(?:(\d+) words)?\))?"

# The lines after the table of costs, in the order that they have to be in.
COST_NOTES = (r"(?P<saving>This costs .*)(?:\n(?P<bytes>Its objects .*))?\n(?P<outcome>.*)"
              r"(?:\n(?P<holders>As all immediates .*))?(?:\n(?P<table>The jump table .*))?")


class Place(NamedTuple):
    """Where a field or a header is said to be."""
    label: str  # as in "signed f0", "(f1 - 5)" or "header 2"
    where: str  # as in "in bits 2-9" or "at +8"
    offset: int | None  # in bytes, if it's in an object
    low_bit: int
    width: int
    whole_words: int  # how many words it has to itself

    @property
    def is_signed(self):
        return self.label.startswith("signed ")

    @property
    def shares_word(self):
        return self.offset is not None and not self.whole_words

    @property
    def end(self):
        return self.low_bit + self.width


class Encoding(NamedTuple):
    storage: str
    tag: int
    tag_bits: int
    header: Place | None
    fields: list

    @property
    def places(self):
        return [self.header, *self.fields] if self.header else self.fields

    @property
    def header_value(self):
        return int(self.header.label.removeprefix("header "))

    @property
    def used_bits(self):
        """Where an immediate's tag and fields end."""
        return max([self.tag_bits] + [place.end for place in self.fields])


class CostRow(NamedTuple):
    created: int
    inspected: int
    tests: int
    jumps: int
    cost: int
    with_headers: int


class Sample(NamedTuple):
    literal: str
    word: int
    memory: dict  # the word at each address
    decoded: str


class TypeReport(NamedTuple):
    encodings: dict  # by the alternative's name
    cut_sign_bit: int | None  # where the sign ends in a field that has only some bits of the word
    test_sequence: list
    costs: dict  # by the alternative's name
    totals: tuple
    notes: dict  # each line that COST_NOTES names, or None
    samples: list

    @property
    def has_objects(self):
        return any(encoding.storage != "immediate" for encoding in self.encodings.values())


def read_report(text, word_bits):
    """Returns a TypeReport for each type, by its name."""
    return by_name([read_type(part, word_bits) for part in text.split("\ntype ")[1:]])


def by_name(pairs):
    found = dict(pairs)
    assert len(found) == len(pairs), "a name is there twice"
    return found


def read_type(text, word_bits):
    name, *parts = text.strip().split("\n\n")
    sections = {title.strip(): lines for title, *lines in map(str.splitlines, parts)}
    encodings, cut_sign_bit = read_encodings(sections["Encodings"], word_bits)
    costs, totals, notes = read_costs(sections["Costs"])
    samples = read_samples(sections["Samples"], word_bits)
    return name, TypeReport(encodings, cut_sign_bit, sections["Test sequence"], costs, totals,
                            notes, samples)


def read_encodings(lines, word_bits):
    note = re.search(r"the sign ends at bit (\d+)", lines[-1])
    rows = lines[1:-1] if note else lines[1:]
    return by_name([read_encoding(row, word_bits) for row in rows]), int(note[1]) if note else None


def read_encoding(row, word_bits):
    name, storage, tag, *contents = row.split(None, 3)
    places = [read_place(part, word_bits) for part in contents[0].split(", ")] if contents else []
    header = places.pop(0) if storage == "header" else None
    value, width = (0, 0) if tag == "none" else (int(tag, 2), len(tag))
    return name, Encoding(storage, value, width, header, places)


def read_place(text, word_bits):
    label, where = re.fullmatch(r"(.+?) ((?:at|in) .+)", text).groups()
    if found := re.fullmatch(WHOLE_WORDS, where):
        words = int(found[3] or 1)
        return Place(label, where, int(found[1]), 0, int(found[2] or words * word_bits), words)
    if found := re.fullmatch(rf"(?:in|at \+(\d+)) {BITS}", where):
        low, top = int(found[2]), int(found[3] or found[2])
        return Place(label, where, int(found[1]) if found[1] else None, low, top + 1 - low, 0)
    assert where == "in no bits", text
    return Place(label, where, None, 0, 0, 0)


def read_costs(lines):
    end = next(at for at, line in enumerate(lines) if "(total)" in line) + 1
    *rows, (_, *totals) = (line.replace(",", "").split() for line in lines[1:end])
    notes = re.fullmatch(COST_NOTES, "\n".join(line.strip() for line in lines[end:]))
    assert notes, f"a line is missing, unknown or out of order in {lines[end:]}"
    costs = by_name([(name, CostRow(*map(int, numbers))) for name, *numbers in rows])
    return costs, tuple(map(int, totals)), notes.groupdict()


def read_samples(lines, word_bits):
    samples = []
    for line in lines:
        label, *rest = line.split()
        if label == "word":
            word = int(rest[0], 16)
        elif label == "at":
            for at, stored in enumerate(rest[1:]):
                memory[int(rest[0], 16) + at * word_bits // 8] = int(stored, 16)
        elif label == "decoded":
            decoded, _ = line.split(None, 1)[1].rsplit(", after ", 1)
            samples.append(Sample(literal, word, dict(memory), decoded))
        else:
            literal, memory = line.strip(), {}
    return samples
