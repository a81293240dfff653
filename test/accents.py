#!/usr/bin/env python3
"""Plays every accented or fancy Latin letter on the built program. Unicode's names say which they are."""
import string
import unicodedata
from pathlib import Path

import program
from unicode_names import NAMES, named


def play(sentence):
    program.run(text=sentence)
    return Path("note/tune.wav").read_bytes()


wrong = []
for letter in string.ascii_uppercase:
    accented = named(f"LATIN (SMALL|CAPITAL) LETTER {letter}( WITH .*| BAR)")
    if play(accented) != play(letter * len(accented)):
        wrong += [char for char in accented if play(char) != play(letter)]
assert not wrong, f"{len(wrong)} letters don't sound like their plain ones: {''.join(wrong)}"

# A fancy letter has its plain one's sound and sprout, in a question too, and is sown as it's written.
FANCY = "((NEGATIVE )?(CIRCLED|SQUARED)|PARENTHESIZED|FULLWIDTH) LATIN (SMALL|CAPITAL) LETTER|LATIN LETTER SMALL CAPITAL"
for letter in string.ascii_uppercase:
    fancy = named(f"({FANCY}) {letter}").replace("🆥", "")  # That's a broadcasting sign, and in no alphabet.
    assert len(fancy) >= 9
    text = "".join(f"{char}{char}?" for char in fancy)
    to_plain = str.maketrans(fancy, letter * len(fancy))
    tune, packet = play(text), Path("note/packet.svg").read_text()
    assert tune == play(text.translate(to_plain)), fancy
    assert packet.translate(to_plain) == Path("note/packet.svg").read_text(), fancy
    assert all(packet.count(f">{char}</text>") == 2 for char in fancy), fancy

assert play(named("REGIONAL INDICATOR SYMBOL LETTER .")) == play("'")

# An accent by itself is sown, but not played. Those that combine are part of the letter before them.
accents = named(".*(ACCENT|MACRON|CARON|BREVE|DIAERESIS|TILDE|CEDILLA|OGONEK|YPOGEGRAMMENI)")
lone = [char for char in accents if unicodedata.category(char) in ("Lm", "Sk") and " WITH " not in NAMES[char]]
assert len(lone) > 20
silence = play("'")
wrong = [NAMES[char] for char in lone if play(char) != silence]
assert not wrong, wrong
assert play("don\u02bct") == play("don't")
