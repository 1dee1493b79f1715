"""Prints values with C's snprintf and Python's str.format, before and after a conversion."""
import itertools
import re
import unittest

from formatters import (
    PRINTF_STYLES, brace_templates, c_format, is_defined_by_c, parts_of, printf_templates,
    values_for,
)
from stet_placeholders import Key, Refusal, Style, Translation, convert

SLOTS = {
    Style.sequential: "%s",
    Style.numbered_printf: "%1$s",
    Style.numbered: "{0}",
    Style.named: "{arg0}",
}


def attempt(template, source, target):
    """Returns the converted template and its argument's type, or None and the refusal's reason."""
    try:
        converted = convert(template, [], source, target)
    except Refusal as refusal:
        return None, refusal.reason.name
    return converted.message, converted.arguments[0].takes


def printed_by_python(template):
    """Returns what the template prints for each of the values that it accepts."""
    printed = {}
    for value in ["ab", "a longer text", 65, -42, 2.5, 1234567.891]:
        try:
            printed[value] = template.format(value)
        except (ValueError, OverflowError):
            pass
    return printed


def around_a_slot(character, style):
    marks = "%" if style in PRINTF_STYLES else "{}"
    literal = character * 2 if character in marks else character
    return literal + SLOTS[style] + literal


def printed(template, style):
    return c_format(template, "ab") if style in PRINTF_STYLES else template.format("ab", arg0="ab")


def can_be_in_braces(printf):
    flags, width, precision, letter = parts_of(printf)
    if "'" in flags or ("#" in flags and letter == "o"):
        return False
    if precision is None or letter not in "diuoxX":
        return True
    return letter not in "di" and "#" not in flags and precision >= max(width, 1)


def short_brace_templates():
    parts = (itertools.product("0#.,%5f+>", repeat=size) for size in range(6))
    return ["{0:" + "".join(part) + "}" for part in itertools.chain(*parts)]


def is_number_pattern(braces):
    return re.fullmatch(r"\{0:[0#][0#.,%]*}", braces) is not None


def texts_of(converted):
    return [converted.message] + [translation.text for translation in converted.translations]


class Formatters(unittest.TestCase):
    def test_printf_formats_print_the_same(self):
        carried = 0
        for printf in printf_templates():
            source = printf
            if re.match("% +[a-zA-Z]", printf):
                # This could be the start of "% discount", so it's only read with a number.
                refused = attempt(printf, Style.sequential, Style.numbered_printf)
                self.assertEqual(refused, (None, "bad_placeholder"), printf)
                source = "%1$" + printf[1:]
            numbered, takes = attempt(source, Style.sequential, Style.numbered_printf)
            self.assertEqual(numbered is not None, is_defined_by_c(printf), printf)
            if numbered is None:
                self.assertEqual(takes, "bad_placeholder", printf)
                continue
            # The C locale has no thousands separator, so what's printed can't show this flag.
            self.assertEqual("'" in numbered, "'" in printf, printf)
            braces, reason = attempt(source, Style.sequential, Style.numbered)
            self.assertEqual(braces is not None, can_be_in_braces(printf), printf)
            if braces is None:
                self.assertEqual(reason, "no_equivalent", printf)
            for value in values_for(printf, takes):
                expected = c_format(printf, value)
                self.assertEqual(c_format(numbered, value), expected, (printf, numbered))
                if braces is not None:
                    carried += 1
                    self.assertEqual(braces.format(value), expected, (printf, braces))
        self.assertGreater(carried, 10_000)

    def test_brace_formats_are_read_exactly_when_only_python_gives_them_a_meaning(self):
        for braces in brace_templates() + short_brace_templates():
            expected = printed_by_python(braces)
            again, _ = attempt(braces, Style.numbered, Style.numbered)
            is_readable = bool(expected) and not is_number_pattern(braces)
            self.assertEqual(again is not None, is_readable, braces)
            if again is not None:
                self.assertEqual(printed_by_python(again), expected, (braces, again))

    def test_brace_formats_print_the_same_in_printf(self):
        carried = 0
        for braces, target in itertools.product(brace_templates(), PRINTF_STYLES):
            printf, takes = attempt(braces, Style.numbered, target)
            if printf is None:
                continue
            for value in values_for(printf, takes):
                carried += 1
                expected, got = braces.format(value), c_format(printf, value)
                if takes == "float" and not braces[-2].isalpha():
                    # printf has no such notation, so only the number that's shown is the same.
                    self.assertEqual(float(got), float(expected), (braces, printf))
                else:
                    self.assertEqual(got, expected, (braces, printf))
        self.assertGreater(carried, 20_000)

    def test_a_literal_is_carried_over_exactly_when_both_formatters_print_it(self):
        characters = [chr(code) for code in [*range(256), 0x2028, 0xFEFF, 0xFF05, 0x1F600]]
        for character, source, target in itertools.product(characters, SLOTS, SLOTS):
            expected = f"{character}ab{character}"
            both_print = all(
                printed(around_a_slot(character, style), style) == expected
                for style in (source, target)
            )
            converted, _ = attempt(around_a_slot(character, source), source, target)
            self.assertEqual(converted is not None, both_print, (character, source, target))
            if converted is not None:
                self.assertEqual(printed(converted, target), expected, (character, source, target))

    def test_a_group_prints_the_same_there_and_back(self):
        texts = ["%s paid %6.2f {%d%%}", "{%3$03d%%} %2$.1f von %1$-6s!"]
        values = {"user": "Ann", "amount": 12.5, "share": 40}
        names = {Key.index(at): name for at, name in enumerate(values)}
        german = Translation("de", texts[1])
        named = convert(texts[0], [german], Style.sequential, Style.named, names)
        back = convert(named.message, named.translations, Style.named, Style.numbered_printf)
        in_order = [values[argument.name] for argument in back.arguments]

        expected = [c_format(text, *values.values()) for text in texts]
        self.assertEqual([text.format(**values) for text in texts_of(named)], expected)
        self.assertEqual([c_format(text, *in_order) for text in texts_of(back)], expected)

    def test_a_large_group(self):
        slots = [f"{{n{at}:5d}} 100% " for at in range(20_000)]
        translations = [Translation(str(at), "".join(reversed(slots))) for at in range(20)]
        converted = convert("".join(slots), translations, Style.named, Style.numbered_printf)
        expected = "".join(f"%{number}$5d 100%% " for number in range(20_000, 0, -1))
        self.assertEqual(len(converted.arguments), 20_000)
        self.assertTrue(converted.translations[-1].text == expected)
