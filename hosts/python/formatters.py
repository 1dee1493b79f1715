"""What the tests share: C's snprintf, and the formats and values to try on the real formatters."""
import ctypes
import itertools
import re

from stet_placeholders import Style

libc = ctypes.CDLL(None)

VALUES = {
    "text": ["", "ab", "a longer text"],
    "integer": [0, 7, 65, -42, 1234567],
    "float": [0.0, 2.5, -0.125, 1234567.891, 1e-7, 3e20],
}

# The letters for which C and POSIX give each flag a meaning.
FLAGS = {
    "-": "scdiuoxXfFeEgG",
    "+": "difFeEgG",
    " ": "difFeEgG",
    "#": "oxXfFeEgG",
    "0": "diuoxXfFeEgG",
    "'": "diufFgG",
}

PRINTF_STYLES = (Style.sequential, Style.numbered_printf)


def c_format(template, *values, is_wide=False):
    arguments = [
        value.encode() if isinstance(value, str)
        else ctypes.c_double(value) if isinstance(value, float)
        else ctypes.c_longlong(value) if is_wide
        else ctypes.c_int(value)
        for value in values
    ]
    buffer = ctypes.create_string_buffer(256)
    size = libc.snprintf(buffer, ctypes.c_size_t(len(buffer)), template.encode(), *arguments)
    assert 0 <= size < len(buffer), template
    return buffer.raw[:size].decode()


def values_for(printf, takes):
    """Leaves out the values that README.md says the formatters print differently."""
    letter = printf[-1]
    if letter == "c":
        return [65]
    if letter in "uoxX":
        least = 1 if "#" in printf else 0
        return [value for value in VALUES[takes] if value >= least]
    return VALUES[takes]


def printf_templates():
    flags = ["".join(some) for size in range(4) for some in itertools.combinations(FLAGS, size)]
    parts = itertools.product(flags, ["", "1", "9"], ["", ".", ".1", ".4", ".12"], "scdiuoxXfFeEgG")
    return ["%" + "".join(part) for part in parts]


def parts_of(printf):
    flags, width, dot, letter = re.fullmatch(r"%([-+ #0']*)(\d*)(\.\d*)?(.)", printf).groups()
    return flags, int(width or 0), int(dot[1:] or 0) if dot else None, letter


def is_defined_by_c(printf):
    flags, _, precision, letter = parts_of(printf)
    return all(letter in FLAGS[flag] for flag in flags) and (letter != "c" or precision is None)


def brace_templates():
    parts = itertools.product(
        ["", "<", ">", "^", "=", " <", "0>", "0=", "*>"],
        ["", "+", " ", "-"],
        ["", "#"],
        ["", "0"],
        ["", "9"],
        ["", ",", "_"],
        ["", ".0", ".3"],
        ["", *"scdboxXfFeEgG%n"],
    )
    return ["{0:" + "".join(part) + "}" for part in parts]
