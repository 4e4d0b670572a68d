"""Makes sure that the random inputs reach every case that the checks are meant for."""
import collections
import itertools

from .inputs import WORD_SIZES
from .kinds import NAMED_WIDTHS, integer_width, is_signed, is_type

OBJECTS = ["tagged", "header"]


class Coverage:
    def __init__(self):
        self.samples = 0
        self.kinds = set()  # (kind, storage, word_bits)
        self.shared_words = set()  # (storage, word_bits)
        self.negatives_in_whole_words = set()  # (width, word_bits)
        self.held_signs = set()  # (where it's held, word_bits)
        self.types_with_objects = collections.Counter()  # by (is_held, could_be_immediates)

    def add_type_with_objects(self, is_held, could_be_immediates):
        self.types_with_objects[is_held, could_be_immediates] += 1

    def add_sample(self, word_bits, kinds, types, value):
        self.samples += 1
        for kind, storage, place, field in fields_within(kinds, types, value):
            self.kinds.add((kind, storage, word_bits))
            if place.shares_word:
                self.shared_words.add((storage, word_bits))
            if place.whole_words and place.is_signed and field < 0:
                self.negatives_in_whole_words.add((place.width, word_bits))
            if is_type(kind) and has_extended_minus(kinds, types, field):
                where = ("an immediate" if storage == "immediate"
                         else "a whole word" if place.whole_words else "a shared word")
                self.held_signs.add((where, word_bits))

    def check(self):
        assert self.samples > 10_000, f"only {self.samples} samples were checked"
        for case in itertools.product([False, True], repeat=2):
            assert self.types_with_objects[case] >= 10, f"too few types with objects are {case}"
        for word_bits in WORD_SIZES:
            missing = list(self.missing(word_bits))
            assert not missing, f"with {word_bits}-bit words, no sample had {missing}"

    def missing(self, word_bits):
        for kind, width in NAMED_WIDTHS.items():
            fits = width is not None and width <= word_bits
            for storage in OBJECTS + ["immediate"] * fits:
                if (kind, storage, word_bits) not in self.kinds:
                    yield f"{storage} {kind}"
        for storage in OBJECTS:
            if (storage, word_bits) not in self.shared_words:
                yield f"a shared word in a {storage} object"
        for width in range(1, 65):
            if (width, word_bits) not in self.negatives_in_whole_words:
                yield f"a negative i{width} in whole words"
        for where in "an immediate", "a whole word", "a shared word":
            if (where, word_bits) not in self.held_signs:
                yield f"an extended sign held in {where}"


def fields_within(kinds, types, value):
    """Yields the kind, storage, place and value of each field, at any depth."""
    name, fields = value
    encoding = encoding_of(types, name)
    for kind, place, field in zip(kinds[name], encoding.fields, fields, strict=True):
        yield kind, encoding.storage, place, field
        if is_type(kind):
            yield from fields_within(kinds, types, field)


def has_extended_minus(kinds, types, value):
    """Says whether it's an immediate whose last field is negative, and wider than was declared."""
    name, fields = value
    encoding = encoding_of(types, name)
    if encoding.storage != "immediate" or not fields or not is_signed(kinds[name][-1]):
        return False
    return fields[-1] < 0 and encoding.fields[-1].width > integer_width(kinds[name][-1])


def encoding_of(types, name):
    return next(shown.encodings[name] for shown in types.values() if name in shown.encodings)
