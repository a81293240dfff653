#!/usr/bin/env python3
"""Takes every Latin letter past the built program's guards. Unicode's names say which are Es."""
import os
import re
import subprocess
import sys
import unicodedata

LATIN = re.compile(r"(?!TAG |COMBINING ).*(LATIN .*LETTER|LATIN SUBSCRIPT|MATHEMATICAL .*(SMALL|CAPITAL)) ")
# An open, turned or reversed E is another letter, with its own sound.
AN_E = re.compile(r".*(LETTER|CAPITAL|SMALL|BARRED) E( WITH .*)?")

names = {chr(code): unicodedata.name(chr(code), "") for code in range(sys.maxunicode + 1)}
letters = [char for char, name in names.items() if LATIN.match(name)]
es = {char for char in letters if AN_E.fullmatch(names[char])}
assert len(es) > 90 and len(letters) > 2000

receipt = subprocess.run(
    [os.environ["PROGRAM"]], input=("/" + "".join(letters)).encode(), check=True, capture_output=True
).stdout.decode()
left = receipt.splitlines()[0].removeprefix("First round:  /")
assert len(left) == len(letters)
wrong = [names[char] for char, shown in zip(letters, left) if shown != ("_" if char in es else char)]
assert not wrong, wrong
