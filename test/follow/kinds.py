"""A field's kind is its type as the input spells it, such as "u8", "-5..5", "text" or "T1"."""
FLOATS = {"f32": "<f", "f64": "<d"}
NAMED_WIDTHS = {"bool": 1, "char": 21, "f32": 32, "f64": 64, "text": None}


def is_type(kind):
    return kind.startswith("T")


def is_integer(kind):
    return not is_type(kind) and kind not in NAMED_WIDTHS


def ends(kind):
    """Returns the lowest and highest numbers of an integer's kind."""
    if ".." in kind:
        return tuple(map(int, kind.split("..")))
    size = 1 << int(kind[1:])
    return (0, size - 1) if kind.startswith("u") else (-size // 2, size // 2 - 1)


def integer_width(kind):
    low, high = ends(kind)
    return (high - low).bit_length()


def is_signed(kind):
    if not is_integer(kind):
        return False
    low, high = ends(kind)
    return -low == high + 1 == 1 << high.bit_length()
