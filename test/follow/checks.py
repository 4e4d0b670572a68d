"""Compares a report with what its input should give."""
import re

from . import model
from .decoding import Decoder, recognize, without_ranges
from .kinds import is_signed
from .literals import read_literal


class TypeChecker:
    """Compares what the report says of one type with what README.md's rules give."""

    def __init__(self, machine, source, types, type_name):
        self.machine, self.source, self.shown = machine, source, types[type_name]
        self.widths = {name: model.field_widths(source, types, name)
                       for name in self.shown.encodings}
        self.is_held = any(type_name in kinds for kinds in source.kinds.values())
        self.as_immediates = model.cost_as_immediates(machine, self.widths, source.counts)
        self.work = {name: self.work_to_recognize(name) for name in self.shown.encodings}

    def work_to_recognize(self, name):
        encoding = self.shown.encodings[name]
        found, work = recognize(self.shown.test_sequence, encoding.tag,
                                load=lambda _: encoding.header_value)
        assert found == name, f"{name} is recognized as {found}"
        return work

    def header_bits(self, name):
        return model.header_width(len(self.widths)) if self.shown.encodings[name].header else None

    def object_of(self, name):
        return model.best_object(self.machine, self.header_bits(name), self.work[name]["load"],
                                 self.widths[name], *self.source.counts[name])

    def check_all(self):
        assert list(self.shown.costs) == list(self.shown.encodings)
        for name, encoding in self.shown.encodings.items():
            if encoding.storage != "immediate":
                self.check_layout(name)
            self.check_cost(name)
        self.check_totals()
        self.check_saving()
        self.check_note("bytes", self.bytes_note())
        self.check_note("holders", self.holders_note())
        self.check_note("table", self.table_note())

    def check_layout(self, name):
        encoding, widths = self.shown.encodings[name], self.widths[name]
        words, _ = self.object_of(name)
        signed = {field: widths[field] for field, kind in self.source.fields(name).items()
                  if is_signed(kind)}
        expected = [model.place_of(self.machine.word_bits, words, part, signed.get(part))
                    for part in ["header"] * bool(encoding.header) + [*widths]]
        assert [place.where for place in encoding.places] == expected, f"{name} isn't {expected}"

    def check_cost(self, name):
        row, work, prices = self.shown.costs[name], self.work[name], self.machine.prices
        assert (row.created, row.inspected) == self.source.counts[name]
        assert (row.tests, row.jumps) == (work["test"], work["jump"])
        if self.shown.encodings[name].storage == "immediate":
            own = (row.created + row.inspected) * len(self.widths[name]) * prices["shift"]
        else:
            _, own = self.object_of(name)
        recognizing = sum(count * prices[step] for step, count in work.items())
        assert row.cost == own + row.inspected * recognizing, f"{name} doesn't cost {row.cost}"

    def check_totals(self):
        cost = sum(row.cost for row in self.shown.costs.values())
        with_headers = sum(row.with_headers for row in self.shown.costs.values())
        baseline = model.cost_with_headers(self.machine, self.widths, self.source.counts)
        assert self.shown.totals == (cost, baseline) and cost <= baseline == with_headers

    def check_saving(self):
        (cost, baseline), note = self.shown.totals, self.shown.notes["saving"]
        saved = baseline - cost
        amount = f"{saved * 1000 // baseline / 10}% less" if saved else "the same"
        assert note.startswith(f"This costs {amount} "), note

    def check_note(self, subject, expected):
        assert self.shown.notes[subject] == expected, f"the note on {subject} should be: {expected}"

    def bytes_note(self):
        if not (self.machine.packs and self.shown.has_objects):
            return None
        size, unpacked = 0, 0
        for name, widths in self.widths.items():
            if widths and self.shown.encodings[name].storage != "immediate":
                (created, _), (words, _) = self.source.counts[name], self.object_of(name)
                plain = model.lay_out(self.machine.word_bits, self.header_bits(name), widths,
                                      packs=False)
                size += created * model.spacing(self.machine, words)
                unpacked += created * model.spacing(self.machine, plain)
        return f"Its objects take {size:,} bytes, and would take {unpacked:,} unpacked."

    def holders_note(self):
        if not (self.is_held and self.shown.has_objects) or self.as_immediates is None:
            return None
        return (f"As all immediates it would cost {self.as_immediates:,}, "
                "and its holders might cost less.")

    def table_note(self):
        mask = re.search(r"jump on word & (\w+)", "\n".join(self.shown.test_sequence))
        if not mask or (entries := int(mask[1], 16) + 1) <= 4096:
            return None
        return f"The jump table on the word has {entries:,} entries, and its size isn't priced."


def check_extended(word_bits, kinds, types, plain, extended):
    """Apart from their samples' words, the reports differ only in where a signed last field ends,
    in a whole word and in a field that has only some of it. `types` is what `plain` says."""
    def to_top(found):
        low, top = int(found[2]), word_bits - 1
        return found[1] + (f"bit {top}" if low == top else f"bits {low}-{top}")

    def without_words(report):
        return re.sub(r"(?m)^( +(?:word|at \w+) )([ \w]+)$",
                      lambda found: found[1] + re.sub(r"\w", "x", found[2]), report)

    expected = re.sub(r"(?m)(signed \w+ in )bits? (\d+)(?:-\d+)?$", to_top, plain)
    shown_with_bits = {kind for shown in types.values()
                       for name, encoding in shown.encodings.items()
                       for kind, place in zip(kinds[name], encoding.fields)
                       if place.width and not place.whole_words}
    for name, shown in types.items():
        width = model.width_of(types, name)
        extends = any(encoding.fields and encoding.fields[-1].is_signed
                      for encoding in shown.encodings.values())
        if width is not None and width < word_bits and extends and name in shown_with_bits:
            note = ("    Where a field has only some bits of this word, "
                    f"the sign ends at bit {width - 1}, not {word_bits - 1}.\n")
            end = expected.index("\n  Test sequence", expected.index(f"\ntype {name}\n"))
            expected = expected[:end] + note + expected[end:]
    assert without_words(extended) == without_words(expected)


def check_samples(word_bits, source, types, type_name):
    """Each sample decodes to what it spells, and none that was written is left out. Returns their
    values."""
    undeclared, values = without_ranges(source.kinds), []
    for literal, word, memory, decoded in types[type_name].samples:
        value = Decoder(types, undeclared, word_bits, memory).decode(type_name, word)
        assert value == read_literal(source.kinds, type_name, literal), f"{literal} became {value}"
        assert decoded == literal, f"{literal} is said to decode as {decoded}"
        values.append(value)

    if given := source.samples.get(type_name):
        assert values == [read_literal(source.kinds, type_name, literal) for literal in given]
    return values
