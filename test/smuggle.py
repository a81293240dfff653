#!/usr/bin/env python3
"""Takes every Latin letter past the built program's guards. Unicode's names say which are Es."""
import program
from unicode_names import NAMES, named

letters = named(r"(?!TAG |COMBINING ).*(LATIN .*LETTER|LATIN SUBSCRIPT|MATHEMATICAL .*(SMALL|CAPITAL)) .*")

# An open, turned or reversed E is another letter, with its own sound.
es = set(letters) & set(named(r".*(LETTER|CAPITAL|SMALL|BARRED) E( WITH .*)?"))
assert len(es) > 90 and len(letters) > 2000

left = program.run(text="/" + letters).splitlines()[0].removeprefix("First round:  /")
assert len(left) == len(letters)
wrong = [NAMES[char] for char, shown in zip(letters, left) if shown != ("_" if char in es else char)]
assert not wrong, wrong
