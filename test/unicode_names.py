"""Finds characters by their names in Unicode, which the program knows nothing of."""
import re
import sys
import unicodedata

NAMES = {chr(code): name for code in range(sys.maxunicode + 1) if (name := unicodedata.name(chr(code), ""))}


def named(pattern):
    """The characters whose whole names match, in order."""
    regex = re.compile(pattern)
    return "".join(char for char, name in NAMES.items() if regex.fullmatch(name))
