"""Works out layouts and costs by README.md's rules, apart from the program."""
import math

from .kinds import NAMED_WIDTHS, integer_width, is_type


def width_of(types, kind):
    """Returns a field's bits, or None if it may be a reference."""
    if is_type(kind):
        if types[kind].has_objects:
            return None
        return max(encoding.used_bits for encoding in types[kind].encodings.values())
    return NAMED_WIDTHS[kind] if kind in NAMED_WIDTHS else integer_width(kind)


def field_widths(source, types, name):
    return {field: width_of(types, kind) for field, kind in source.fields(name).items()}


def header_width(alternatives):
    return max((alternatives - 1).bit_length(), 1)


def lay_out(word_bits, header_bits, widths, packs):
    """Returns each word of an object, as the widths of what's in it by name, lowest first."""
    words, small = [{"header": header_bits}] if header_bits else [], {}
    for name, width in widths.items():
        if packs and width is not None and width < word_bits:
            small[name] = width
        else:
            words += [{name: word_bits}] * math.ceil((width or 1) / word_bits)
    for name in sorted(filter(small.get, small), key=lambda name: -small[name]):
        roomy = [word for word in words if sum(word.values()) + small[name] <= word_bits]
        if roomy:
            roomy[0][name] = small[name]
        else:
            words.append({name: small[name]})
    return words


def place_of(word_bits, words, name, signed_width):
    held_in = [at for at, word in enumerate(words) if name in word]
    if not held_in:
        return "in no bits"
    word, start = words[held_in[0]], f"at +{held_in[0] * word_bits // 8}"
    if len(word) == 1 and signed_width and signed_width % word_bits:
        low_bits = "low 1 bit" if signed_width == 1 else f"low {signed_width} bits"
        return f"{start} ({low_bits}{f' of {len(held_in)} words' * (len(held_in) > 1)})"
    if len(word) == 1:
        return start + f" ({len(held_in)} words)" * (len(held_in) > 1)
    low = sum(list(word.values())[:list(word).index(name)])
    return f"{start} bit {low}" if word[name] == 1 else f"{start} bits {low}-{low + word[name] - 1}"


def best_object(machine, header_bits, is_loaded, widths, created, inspected):
    """Returns an object's words, and what it costs apart from recognizing it."""
    def cost(words):
        prices = machine.prices
        shifting = prices["shift"] * sum([name] not in map(list, words) for name in widths)
        loads = sum("header" not in word or (len(word) > 1 and not is_loaded) for word in words)
        return (created * (prices["allocate"] + len(words) * prices["store"] + shifting)
                + inspected * (loads * prices["load"] + shifting)) if widths else 0

    plain, packed = (lay_out(machine.word_bits, header_bits, widths, packs)
                     for packs in (False, machine.packs))
    words = packed if 0 < len(packed) < len(plain) and cost(packed) <= cost(plain) else plain
    return words, cost(words)


def spacing(machine, words):
    """Returns how many bytes apart such objects lie, if each address's spare bits are zero."""
    last_byte = len(words) * machine.word_bits // 8 - 1
    return (last_byte | 2 ** machine.tag_bits - 1) + 1


def least_branching(prices, counts):
    counts = sorted(counts, reverse=True)
    return min(
        sum(count * min(at + 1, tested) * prices["test"] for at, count in enumerate(counts))
        + sum(counts[tested:]) * prices["jump"] * (tested < len(counts) - 1)
        for tested in range(len(counts)))


def cost_with_headers(machine, widths, counts):
    """`widths` has the widths of the fields of each of a type's alternatives."""
    bits, is_loaded = header_width(len(widths)), len(widths) > 1
    objects = sum(best_object(machine, bits, is_loaded, fields, *counts[name])[1]
                  for name, fields in widths.items())
    inspections = [counts[name][1] for name in widths]
    loads = sum(inspections) * machine.prices["load"] * is_loaded
    return objects + loads + least_branching(machine.prices, inspections)


def cost_as_immediates(machine, widths, counts):
    """Returns None if the type has more values than there are words."""
    values = sum(math.inf if None in fields.values() else 2 ** sum(fields.values())
                 for fields in widths.values())
    if values > 2 ** machine.word_bits:
        return None
    shifts = sum(sum(counts[name]) * len(fields) for name, fields in widths.items())
    inspections = [counts[name][1] for name in widths]
    return shifts * machine.prices["shift"] + least_branching(machine.prices, inspections)
