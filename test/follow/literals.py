"""Writes random values as samples spell them, and reads them back."""
import math
import re
import struct

from .kinds import FLOATS, ends, is_type

# Quotes, escapes, the report's own punctuation, what a table would change, and each size of UTF-8.
CHARACTERS = "a '\"\\\n\r\t\0,()#\x7f\x85\xe9\u03bb\u200e\u2028\u202e\uffff\U0001f600\U0010ffff"


def random_literal(rng, kinds, alternatives, kind, depth=0):
    """Returns a value as it's written in a sample, or None if it has nested too deep."""
    if is_type(kind):
        name = rng.choice(alternatives[kind])
        if depth > 4:
            return None
        fields = [random_literal(rng, kinds, alternatives, each, depth + 1) for each in kinds[name]]
        return None if None in fields else name + f"({', '.join(fields)})" * bool(fields)
    if kind == "bool":
        return rng.choice(["false", "true"])
    if kind == "char":
        code = rng.choice([ord(rng.choice(CHARACTERS)), 0xd800, rng.randrange(0x110000)])
        return f"'\\u{{{code:x}}}'"
    if kind == "text":
        codes = map(ord, rng.choices(CHARACTERS, k=rng.randint(0, 9)))
        return '"' + "".join(f"\\u{{{code:x}}}" for code in codes) + '"'
    if kind in FLOATS:
        size = struct.calcsize(FLOATS[kind])
        stored = rng.choice([1, rng.getrandbits(size * 8)])
        [number] = struct.unpack(FLOATS[kind], stored.to_bytes(size, "little"))
        special = rng.choice(["0", "-0", "Infinity", "-Infinity", "NaN"])
        return repr(number) if math.isfinite(number) and rng.random() < 0.7 else special
    low, high = ends(kind)
    return str(rng.choice([low, high, rng.randint(low, high)]))


def read_literal(kinds, type_name, text):
    """Returns the value that a sample spells. A float is its bytes, so that -0 isn't 0, and NaN is
    itself."""
    tokens = iter(re.findall(r"""'(?:\\.|[^\\'])*'|"(?:\\.|[^\\"])*"|[-+.\w]+""", text))

    def unescape(found):
        return chr(int(found[1], 16)) if found[1] else found[2].replace("n", "\n")

    def read(kind):
        token = next(tokens)
        if is_type(kind):
            return token, [read(each) for each in kinds[token]]
        if kind in ("char", "text"):
            return re.sub(r"\\(?:u\{(\w+)\}|(.))", unescape, token[1:-1])
        if kind in FLOATS:
            return struct.pack(FLOATS[kind], float(token))
        return ["false", "true"].index(token) if kind == "bool" else int(token)

    value = read(type_name)
    assert next(tokens, None) is None, text
    return value
