"""Passes the declared values to C's snprintf and Python's str.format, after convert_declared."""
import itertools
import unittest

from formatters import (
    PRINTF_STYLES, VALUES, brace_templates, c_format, is_defined_by_c, printf_templates, values_for,
)
from stet_placeholders import (
    Declared, DeclaredReason, DeclaredRefusal, DeclaredType, Key, Style, Translation,
    convert_declared,
)

# These print wrongly if a slot reads only 32 bits.
WIDE_VALUES = [2**32 + 7, 2**63 - 1, -(2**63)]

# These print wrongly if a slot doesn't narrow them to a char or a short.
NARROWED_VALUES = [0, -1, 127, 128, 256, -129, 32767, 32768, 65536, -32769, 2**31 - 1, -(2**31)]


def convert_each(texts, source, target, takes):
    """Returns the pairs of a text and its conversion, for the texts that aren't left out."""
    translations = [Translation(text, text) for text in texts]
    converted = convert_declared("", translations, source, target, [Declared(Key.index(0), takes)])
    assert len(converted.translations) + len(converted.left_out) == len(texts)
    return [(each.locale, each.text) for each in converted.translations]


def declared_values(printf, takes):
    if takes != DeclaredType.integer64:
        return values_for(printf, takes)
    is_signed = printf[-1] in "di"
    return values_for(printf, "integer") + [each for each in WIDE_VALUES if is_signed or each > 0]


def c_format_as(printf, value, takes):
    return c_format(printf, value, is_wide=takes == DeclaredType.integer64)


class UnderADeclaration(unittest.TestCase):
    def test_brace_formats_print_the_declared_values_the_same_in_printf(self):
        for takes, target in itertools.product(DeclaredType, PRINTF_STYLES):
            pairs = convert_each(brace_templates(), Style.numbered, target, takes)
            self.assertGreater(len(pairs), 50, takes)
            for braces, printf in pairs:
                for value in declared_values(printf, takes):
                    expected, got = braces.format(value), c_format_as(printf, value, takes)
                    if takes == DeclaredType.float and not braces[-2].isalpha():
                        # printf has no such notation, so only the number that's shown is the same.
                        self.assertEqual(float(got), float(expected), (braces, printf))
                    else:
                        self.assertEqual(got, expected, (braces, printf))

    def test_python_accepts_the_declared_values_in_each_brace_format_that_converts(self):
        values = {**VALUES, "integer": [65], "integer64": WIDE_VALUES}
        for takes in DeclaredType:
            pairs = convert_each(brace_templates(), Style.numbered, Style.numbered, takes)
            self.assertGreater(len(pairs), 50, takes)
            for (before, after), value in itertools.product(pairs, values[takes]):
                self.assertEqual(after.format(value), before.format(value), (before, after))

    def test_printf_reads_the_declared_c_type_whatever_the_source_read(self):
        lengths = ["", "l", "ll", "q", "j", "z", "t"]
        for takes, letters, lengths in [
            (DeclaredType.integer, "diuoxX", lengths),
            (DeclaredType.integer64, "diuoxX", [*lengths, "h", "hh"]),
            (DeclaredType.integer, "c", ["", "l"]),
            (DeclaredType.text, "s", ["", "l"]),
            (DeclaredType.float, "fFeEgG", ["", "l", "L"]),
        ]:
            texts = [f"%-12{length}{letter}" for length in lengths for letter in letters]
            pairs = convert_each(texts, Style.sequential, Style.numbered_printf, takes)
            self.assertEqual(len(pairs), len(texts), takes)
            for before, after in pairs:
                letter = "d" if before[-1] in "iu" else before[-1]
                for value in declared_values(after, takes):
                    expected = format(value, f"<12{letter}")
                    self.assertEqual(c_format_as(after, value, takes), expected, (before, after))

    def test_a_printf_slot_that_reads_an_int_prints_it_as_its_source_did(self):
        texts = [
            f"%1${printf[1:-1]}{length}{printf[-1]}"
            for printf, length in itertools.product(printf_templates(), ["", "h", "hh"])
            if printf[-1] in "diuoxX" and is_defined_by_c(printf)
        ]
        texts += ["%02hhx", "%hd", "%1$hhx %1$hx %1$x", "%1$d %1$hd %1$hhd"]
        for target in PRINTF_STYLES:
            pairs = convert_each(texts, Style.numbered_printf, target, DeclaredType.integer)
            self.assertGreater(len(pairs), 3000, target)
            for (before, after), value in itertools.product(pairs, NARROWED_VALUES):
                self.assertEqual(c_format(after, value), c_format(before, value), (before, after))

    def test_a_refusal_is_raised_for_the_message_and_returned_for_a_translation(self):
        undeclared = DeclaredReason.undeclared(Key.name_("a"))
        with self.assertRaises(DeclaredRefusal) as raised:
            convert_declared("{a}", [], Style.named, Style.named, [])
        self.assertEqual((raised.exception.reason, raised.exception.locale), (undeclared, None))

        converted = convert_declared("", [Translation("de", "é{a}")], Style.named, Style.named, [])
        [left_out] = converted.left_out
        self.assertEqual((left_out.position, left_out.refusal.reason), (0, undeclared))
        self.assertEqual((left_out.refusal.locale, left_out.refusal.offset), ("de", 2))

    # Work for each translation that grew with the declaration would take minutes here.
    def test_a_large_declaration_with_many_translations(self):
        count = 100_000
        declaration = [Declared(Key.name_(f"n{at}"), DeclaredType.integer64) for at in range(count)]
        message = "".join(f"{{n{at}}}" for at in reversed(range(count)))
        translations = [Translation(str(at), f"{{n{at % 2}}}") for at in range(count)]
        converted = convert_declared(
            message, translations, Style.named, Style.numbered_printf, declaration
        )
        self.assertTrue(converted.message == "".join(f"%{n}$lld" for n in range(count, 0, -1)))
        self.assertTrue([each.text for each in converted.translations] == ["%1$lld"] * (count // 2))
        self.assertTrue([each.position for each in converted.left_out] == [*range(1, count, 2)])
