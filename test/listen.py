#!/usr/bin/env python3
"""Listens to the built program's WAV, and checks it against the notation as README.md gives it."""
import array
import cmath
import math
import os
import re
import string
import wave

import program

RATE = 44100
BEAT = RATE // 5
HOME = 329.63
BELL = HOME / 2
PAUSES = {" ": 1, "-": 1, ",": 3, ";": 3, ":": 3, "–": 3, "—": 3, "/": 3, ".": 4, "!": 4, "?": 4, "'": 0, "\n": 3}

# The notes' frequencies at concert pitch, as any table of them has it.
HERTZ = {
    "gjuy": 246.94, "bdps": 277.18, "e": HOME, "lnr": 369.99, "hio": 415.30,
    "cmtv": 493.88, "afw": 554.37, "kx": 739.99, "qz": 830.61,
}
NOTES = dict(zip(["B3", "C♯4", "E4", "F♯4", "G♯4", "B4", "C♯5", "F♯5", "G♯5"], HERTZ.values(), strict=True))


def play(text):
    program.run(text)
    with wave.open("note/tune.wav") as file:
        assert (file.getnchannels(), file.getsampwidth(), file.getframerate()) == (1, 2, RATE)
        assert os.path.getsize("note/tune.wav") == 44 + 2 * file.getnframes()
        return array.array("h", file.readframes(file.getnframes()))


def strength(samples, beat, hertz):
    """How loud one frequency is during a beat, where full scale is 1."""
    turn = -2j * cmath.pi * hertz / RATE
    heard = samples[beat * BEAT:(beat + 1) * BEAT]
    return abs(sum(sample * cmath.exp(turn * at) for at, sample in enumerate(heard))) / BEAT / 16384


def check_tuning(samples, beat, hertz):
    """The sound in a beat is within five cents of a frequency, and isn't the octave below."""
    # Fading the ends keeps the overtones from pulling the peak aside.
    heard = samples[beat * BEAT:(beat + 1) * BEAT]
    faded = [sample * 2 * math.sin(math.pi * at / BEAT) ** 2 for at, sample in enumerate(heard)]
    below, flat, true, sharp = (strength(faded, 0, hertz * 2 ** (cents / 1200)) for cents in (-1200, -10, 0, 10))
    assert true > max(0.1, flat, sharp, 4 * below), (hertz, below, flat, true, sharp)


def sounding(samples):
    """A character for each beat: x if there's any sound in it, or else a dot."""
    return "".join("x" if any(samples[at:at + BEAT]) else "." for at in range(0, len(samples), BEAT))


def check_bells(sentence):
    holes, beats = [], 0
    for at, char in enumerate(sentence):
        if char == "e" and "/" in sentence[:at]:
            holes.append(beats)
        beats += PAUSES.get(char, 2 if char in "aeiou" else 1)

    samples = play(sentence)
    for hole in holes:
        assert not any(samples[hole * BEAT:(hole + 2) * BEAT]), (sentence, hole)

    # Nothing else is as low as the bell, so that pitch only gets louder when one is struck.
    low = [strength(samples, beat, BELL) for beat in range(len(samples) // BEAT)]
    bells = [beat for beat in range(1, len(low)) if low[beat] > low[beat - 1] + 0.03]
    assert bells == [beats + 6 + hole for hole in holes], (sentence, bells, holes)
    return len(bells)


def check_poem(verses):
    """Each verse's own sound begins at its printed time, and has as many bells as it's said to."""
    poem = "\n\n".join(verses)
    receipt, whole = program.run(poem), play(poem)
    times = re.findall(r"^Verse \d+, at (\d+):([0-5]\d)\.(\d)$", receipt, re.MULTILINE)
    starts = [(600 * int(minutes) + 10 * int(seconds) + int(tenths)) * RATE // 10 for minutes, seconds, tenths in times]
    assert starts[0] == 0
    for verse, start, end in zip(verses, starts, starts[1:] + [len(whole)], strict=True):
        assert whole[start:end] == play(verse), verse

    heard = [check_bells(verse) for verse in verses]
    assert [int(count) for count in re.findall(r"(\d+) bells?\.", receipt)] == heard + [sum(heard)]


check_poem(["we were / here,\nwe were free", "the bees sleep\nin / the reeds", "'", "a calm wind", "/\ne"])
check_poem(["who will go\n? and when? /\nwill we meet?", "? not i.", "why not?"])
check_bells("we were here / we were free")
check_bells("/eeee, the bee / sleeps.")
check_bells("a calm wind / drifts on")
check_bells("the end")
check_bells("/e;e:e–e—e-e!e?e'e")

for letters, hertz in HERTZ.items():
    for letter in letters:
        check_tuning(play(letter), 0, hertz)
check_tuning(play("/e"), 5 + 6 + 3, BELL)

# A question takes each letter to the next note but home, in both rounds. E and the top note stay.
for letters, above in zip(HERTZ, ["bdps", "lnr", "e", "hio", "cmtv", "afw", "kx", "qz", "qz"], strict=True):
    for letter in letters:
        question = play(letter + "?")
        check_tuning(question, 0, HERTZ[above])
        check_tuning(question, (2 if letter in "aeiou" else 1) + 4 + 6, HERTZ[above])

# The receipt gives the note that's heard.
for letter in "gslotak0123459Жßñ":
    (note,) = re.findall(f"^Rising: {letter} to (.*)$", program.run(letter + "?"), re.MULTILINE)
    check_tuning(play(letter + "?"), 0, NOTES[note])

# Nothing else changes, so a question is a statement with another letter in that place.
assert play("are you coming?") == play("are you cominb.") != play("are you coming.")
assert play("who is there / at the door?") == play("who is there / at the dooh.")
assert play("is it me? / is it a quiz? and where?") == play("is it me. / is it a quiz. and where.")

# A string rings for six beats, or until an E. A post knocks twice, and a bell rings for 15 beats.
assert sounding(play("t")) == "xxxxxx." * 2 + "." * 9
assert sounding(play("t/e")) == "xxxx........" + "xxxx" + "x" * 15 + ".."
knocks = play("/")
peaks = [max(knocks[at:at + BEAT // 2]) for at in range(0, 3 * BEAT, BEAT // 2)]
assert [peak > 1000 for peak in peaks] == [True, False, True, False, False, False], peaks

# With nothing taken, the second round is the first again, sample for sample.
both = play("the bee / hums")
second = (20 + 6) * BEAT
assert both[:second] == both[second:2 * second]

for letter in string.ascii_lowercase + string.digits:
    for text in letter, letter + "?":
        at_home = strength(play(text), 0, HOME) > 0.05
        assert at_home == (letter == "e"), text
