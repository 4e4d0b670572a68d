"""Decodes a word by the printed encodings and test sequences alone, as a person who implemented
them would."""
import collections
import re
import struct

from .kinds import FLOATS, is_integer, is_type


def recognize(lines, word, load):
    """Runs a test sequence, and returns the name that it arrives at, and the work that it took."""
    values, skip_below, work = {"word": word}, None, collections.Counter()
    for line in lines:
        indent, line = len(line) - len(line.lstrip()), line.strip()
        if skip_below is not None and indent > skip_below:
            continue
        skip_below = None
        if line.startswith("header = "):
            values["header"] = eval(line.removeprefix("header = "), {"load": load}, values)
            work["load"] += 1
            continue
        head, name = line.split(":")
        if head.startswith("jump on "):
            table, taken = head.removeprefix("jump on "), True
            work["jump"] += 1
        elif head.startswith("if "):
            taken = eval(head[3:], {}, values)
            work["test"] += 1
        elif head in ("always", "otherwise"):
            taken = True
        elif table == "header":
            taken = int(head) == values["header"]
        else:
            taken = re.fullmatch(head.replace("x", "."), f"{eval(table, {}, values):0{len(head)}b}")
        if not taken:
            skip_below = indent
        elif name:
            return name.strip(), work
    raise AssertionError("the sequence has no branch for this word")


def without_ranges(kinds):
    """Hides how each integer was declared, so that only the report can say how to read it."""
    return {name: ["integer" if is_integer(kind) else kind for kind in fields]
            for name, fields in kinds.items()}


class Decoder:
    """Reads one sample's memory. `kinds` comes from `without_ranges`."""

    def __init__(self, types, kinds, word_bits, memory):
        self.types, self.kinds, self.word_bits, self.memory = types, kinds, word_bits, memory

    def decode(self, type_name, word, is_cut=False):
        """Returns the alternative's name and its fields. A word is cut if it comes from a field
        that has only some of its bits."""
        shown = self.types[type_name]
        name, _ = recognize(shown.test_sequence, word, self.memory.__getitem__)
        encoding = shown.encodings[name]
        assert not self.has_stray_bits(encoding, word), f"{name} has stray bits"

        fields = []
        for kind, place in zip(self.kinds[name], encoding.fields, strict=True):
            if is_cut and place.end == self.word_bits and shown.cut_sign_bit is not None:
                place = place._replace(width=shown.cut_sign_bit + 1 - place.low_bit)
            stored = self.words_of(place, encoding, word) % (1 << place.end) >> place.low_bit
            fields.append(self.field(kind, place, stored))
        return name, fields

    def has_stray_bits(self, encoding, word):
        """An immediate has zeros above its highest field, and so does each word of an object."""
        if encoding.storage == "immediate":
            return word >> encoding.used_bits != 0
        highest = {place.offset: place
                   for place in sorted(encoding.places, key=lambda place: place.end) if place.width}
        return any(self.words_of(place, encoding, word) >> place.end for place in highest.values())

    def words_of(self, place, encoding, word):
        """Returns all of the word or words that a place is in, as one number."""
        if place.offset is None:
            return word
        return self.load(word - encoding.tag + place.offset, place.whole_words or 1)

    def load(self, address, count):
        return sum(self.memory[address + at * self.word_bits // 8] << at * self.word_bits
                   for at in range(count))

    def field(self, kind, place, stored):
        if is_type(kind):
            return self.decode(kind, stored, is_cut=place.width < self.word_bits)
        if kind == "text":
            return self.text(stored)
        if kind == "char":
            return chr(stored)
        if kind in FLOATS:
            return stored.to_bytes(struct.calcsize(FLOATS[kind]), "little")
        if place.is_signed:
            half = 1 << place.width - 1
            return (stored ^ half) - half
        if found := re.match(r"\(\w+ ([-+]) (\d+)\)", place.label):
            return stored - int(found[1] + found[2])
        return stored

    def text(self, address):
        size, word_bytes = self.memory[address], self.word_bits // 8
        words = (self.memory[address + word_bytes + at] for at in range(0, size, word_bytes))
        return b"".join(word.to_bytes(word_bytes, "little") for word in words)[:size].decode()
