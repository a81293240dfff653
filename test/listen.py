#!/usr/bin/env python3
"""Listens to the built program's WAV, and checks it against the notation as README.md gives it."""
import array
import cmath
import os
import string
import subprocess
import wave

RATE = 44100
BEAT = RATE // 5
HOME = 329.63
BELL = HOME / 2
PAUSES = {" ": 1, ",": 3, "/": 3, ".": 4}


def play(sentence):
    subprocess.run([os.environ["PROGRAM"], sentence], check=True, stdout=subprocess.DEVNULL)
    with wave.open("note/tune.wav") as file:
        assert (file.getnchannels(), file.getsampwidth(), file.getframerate()) == (1, 2, RATE)
        assert os.path.getsize("note/tune.wav") == 44 + 2 * file.getnframes()
        return array.array("h", file.readframes(file.getnframes()))


def strength(samples, beat, hertz):
    """How loud one frequency is during a beat, where full scale is 1."""
    turn = -2j * cmath.pi * hertz / RATE
    heard = samples[beat * BEAT:(beat + 1) * BEAT]
    return abs(sum(sample * cmath.exp(turn * at) for at, sample in enumerate(heard))) / BEAT / 16384


def check_bells(sentence):
    holes, beats = [], 0
    for at, char in enumerate(sentence):
        if char == "e" and "/" in sentence[:at]:
            holes.append(beats)
        beats += PAUSES.get(char, 2 if char in "aeiou" else 1)

    samples = play(sentence)
    for hole in holes:
        assert not any(samples[hole * BEAT:(hole + 2) * BEAT]), (sentence, hole)

    # Nothing else is as low as the bell, so that pitch only gets louder when one is struck.
    low = [strength(samples, beat, BELL) for beat in range(len(samples) // BEAT)]
    bells = [beat for beat in range(1, len(low)) if low[beat] > low[beat - 1] + 0.03]
    assert bells == [beats + 6 + hole for hole in holes], (sentence, bells, holes)


check_bells("we were here / we were free")
check_bells("/eeee, the bee / sleeps.")
check_bells("a calm wind / drifts on")
check_bells("the end")

for letter in string.ascii_lowercase + string.digits:
    at_home = strength(play(letter), 0, HOME) > 0.05
    assert at_home == (letter == "e"), letter
