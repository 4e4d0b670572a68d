"""Draws random machines, types and samples."""
import random
from typing import NamedTuple

from .literals import random_literal

WORD_SIZES = [16, 32, 64]
USUAL_PRICES = {"test": 1, "jump": 5, "shift": 1, "load": 4, "store": 1, "allocate": 10}
MAX_COUNT = 2 ** 63 - 1


class Machine(NamedTuple):
    word_bits: int
    tag_bits: int
    given_prices: dict
    packs: bool

    @property
    def prices(self):
        return USUAL_PRICES | self.given_prices

    def options(self):
        values = {"word-bits": self.word_bits, "tag-bits": self.tag_bits} | self.given_prices
        return [f"--{name}={value}" for name, value in values.items()] + ["--pack"] * self.packs


class Source(NamedTuple):
    """An input file. No two alternatives share a name, even in different types."""
    alternatives: dict  # the names of each type's alternatives
    kinds: dict  # the kinds of each alternative's fields, which are named f0, f1 and so on
    counts: dict  # how often each alternative is created and inspected
    samples: dict  # the literals that are written for a type, if any

    def text(self):
        lines = []
        for type_name, names in self.alternatives.items():
            lines += [f"type {type_name} {{", *map(self.declaration, names), "}"]
        for type_name, literals in self.samples.items():
            lines += [f"sample {type_name}: {literal}" for literal in literals]
        return "\n".join(lines)

    def declaration(self, name):
        fields = ", ".join(f"{field}: {kind}" for field, kind in self.fields(name).items())
        created, inspected = self.counts[name]
        return f"{name}{f'({fields})' * bool(fields)} created {created} inspected {inspected}"

    def fields(self, name):
        return {f"f{at}": kind for at, kind in enumerate(self.kinds[name])}


def random_case(seed, packs, favors_signed):
    """One type gets written samples. The command makes up those of the others."""
    rng = random.Random(seed)
    word_bits = rng.choice(WORD_SIZES)
    source = random_types(rng, word_bits, 6 if packs else 2, favors_signed)

    given_type = rng.choice(list(source.alternatives))
    drawn = (random_literal(rng, source.kinds, source.alternatives, given_type) for _ in range(30))
    if given := [literal for literal in drawn if literal]:
        source.samples[given_type] = given

    tag_bits = rng.randint(0, 4)
    steps = rng.sample(list(USUAL_PRICES), rng.randint(0, 6))
    return Machine(word_bits, tag_bits, {step: rng.randint(0, 12) for step in steps}, packs), source


def case_with_huge_counts(word_bits, tag_bits):
    source = random_types(random.Random(tag_bits), word_bits, most_fields=6, favors_signed=False)
    counts = {name: (MAX_COUNT - created, MAX_COUNT - inspected)
              for name, (created, inspected) in source.counts.items()}
    return Machine(word_bits, tag_bits, {}, packs=True), source._replace(counts=counts)


def random_types(rng, word_bits, most_fields, favors_signed):
    source = Source({}, {}, {}, {})
    for number in range(3):
        names = [f"A{number}_{position}" for position in range(rng.choice([1, 2, 5, 25]))]
        source.alternatives[f"T{number}"] = names
        for name in names:
            choices = kinds_to_choose(rng, word_bits, number, favors_signed)
            source.kinds[name] = [rng.choice(choices) for _ in range(rng.randint(0, most_fields))]
            source.counts[name] = tuple(rng.randint(0, 10 ** rng.randint(0, 4)) for _ in range(2))
    return source


def kinds_to_choose(rng, word_bits, type_number, favors_signed):
    low = rng.randint(-300, 300)
    choices = [f"{low}..{low + rng.randint(0, 40)}", f"i{word_bits - rng.randint(0, 5)}",
               f"u{rng.randint(1, 64)}", f"i{rng.randint(1, 64)}",
               f"T{rng.randint(type_number, 2)}"]
    choices = choices * 2 + ["bool", "char", "f32", "f64", "text"]
    if not favors_signed:
        return choices

    # The last type is small, so that the others can hold it in part of a word.
    small = [f"i{rng.randint(1, word_bits // 3)}", "-8..7", "-5..5", "u3", "0..0"]
    return small if type_number == 2 else choices + small + ["T2"] * 6
