"""Compares snake case names with a regular expression's, and passes them to str.format."""
import itertools
import re
import string
import unittest

from stet_placeholders import Declared, DeclaredType, Key, Style, convert, convert_declared

RESPELLED = str.maketrans(string.ascii_uppercase + "-", string.ascii_lowercase + "_")


def in_snake_case(name):
    return re.sub("(?<=[a-z0-9])(?=[A-Z])", "_", name).translate(RESPELLED)


def convert_both_ways(names):
    message = "".join(f"{{{name}}}" for name in names)
    declaration = [Declared(Key.name_(name), DeclaredType.text) for name in names]
    return [
        convert(message, [], Style.named, Style.named, snake_case=True),
        convert_declared(message, [], Style.named, Style.named, declaration, snake_case=True),
    ]


class SnakeCase(unittest.TestCase):
    def test_every_pair_of_characters(self):
        characters = string.ascii_letters + string.digits + "_-éÄß٣\u0301𐐀"
        for first, second in itertools.product(characters, repeat=2):
            name = f"_{first}{second}"
            for converted in convert_both_ways([name]):
                self.assertEqual(converted.message.format(**{in_snake_case(name): "x"}), "x", name)

    def test_many_names_and_a_long_one(self):
        names = [f"file{at}Count" for at in range(100_000)] + ["aB-é" * 1_000_000]
        expected = [in_snake_case(name) for name in names]
        for converted in convert_both_ways(names):
            self.assertTrue([each.name for each in converted.arguments] == expected)
            self.assertTrue(converted.message == "".join(f"{{{name}}}" for name in expected))
