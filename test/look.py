#!/usr/bin/env python3
"""Reads the built program's packet as XML, and checks what's drawn on it, and where."""
import re
import xml.etree.ElementTree as xml
from itertools import combinations, pairwise

import drawing
import program

SVG = "{http://www.w3.org/2000/svg}"


def draw(text):
    program.run(text=text)
    return xml.parse("note/packet.svg").getroot()


def furrows_of(picture):
    return [shape for shape in picture.all() if any(part.element.get("href") == "#soil" for part in shape.parts)]


def words_of(shape):
    return "".join(shape.element.itertext())


def plants_of(furrow):
    return [part for part in furrow.parts if drawing.tag(part.element) == "g"]


def brightness(color):
    return sum(bytes.fromhex(color.removeprefix("#"))) / (3 * 255)


def check_packet(text, sown, bells):
    packet = draw(text)
    texts = list(packet.iter(SVG + "text"))
    assert "".join(text.text for text in texts if "seed" in text.get("class", "")) == sown
    assert f"Contents: {bells:,} bells" in [text.text for text in texts]

    ids = {"#" + element.get("id", "") for element in packet.iter()}
    assert all(use.get("href") in ids for use in packet.iter(SVG + "use"))

    # A hole and its flower are drawn in one group, with the flower straight above.
    pairs = [[use for use in group if use.get("href") in ("#hole", "#flower")] for group in packet.iter()]
    pairs = [pair for pair in pairs if pair]
    assert len(pairs) == bells
    for hole, flower in pairs:
        assert (hole.get("href"), flower.get("href")) == ("#hole", "#flower")
        assert hole.get("x") == flower.get("x") and int(flower.get("y")) < 0

    check_layout(packet)


def check_layout(packet):
    """Everything is on the packet, and nothing hides the furrows or the label."""
    picture = drawing.measure(packet)
    view = [picture.left, picture.top, picture.right - picture.left, picture.bottom - picture.top]
    assert drawing.numbers(packet.get("viewBox")) == view
    assert [float(packet.get("width")), float(packet.get("height"))] == view[2:]
    assert 780 <= view[2] <= 1280

    _backdrop, _shadow, paper, *printed = picture.parts
    assert all(paper.holds(part) for part in printed)
    (flap,) = [part for part in printed if part.element.get("fill") == "#3f7350"]
    assert (flap.left, flap.top, flap.right) == (paper.left, paper.top, paper.right)

    furrows = furrows_of(picture)
    (label,) = [part for part in printed if "Contents: " in words_of(part)]
    for upper, lower in pairwise(furrows + [label]):
        assert upper.bottom <= lower.top
    beds = picture.having("class", "bed")
    for part in (beds or furrows) + [label]:
        assert not any(other.overlaps(part) for other in printed if other is not part)
    for bed in beds:
        edging, *inside = bed.parts
        assert drawing.tag(edging.element) == "rect" and all(edging.holds(part) for part in inside)
        assert not any(one.overlaps(other) for one, other in combinations(inside, 2))

    card, *lines = label.parts
    assert drawing.tag(card.element) == "rect" and all(card.holds(line) for line in lines)
    assert all(upper.bottom <= lower.top for upper, lower in pairwise(lines))
    for line in lines:
        if any(line.element.itertext()):
            assert brightness(card.element.get("fill")) - brightness(line.element.get("fill")) > 0.4, "the ink is too pale"
    for furrow in furrows:
        check_furrow(furrow)


def check_furrow(furrow):
    (soil,) = furrow.having("href", "#soil")
    plants = plants_of(furrow)
    assert furrow.parts[len(furrow.parts) - len(plants) - 1] is soil, "the soil is painted over a plant"
    for left, right in pairwise(plants):
        # Only a post, which leans, reaches into the next column.
        assert left.right <= (right.x if left.having("href", "#post") else right.left)
    for plant in plants:
        assert soil.left <= plant.left and plant.right <= soil.right
        for sown in plant.having("href", "#hole") + plant.having("class", "seed") + plant.having("class", "seed home"):
            assert soil.y <= sown.top and sown.bottom <= soil.bottom and sown.x == plant.x
        for flower in plant.having("href", "#flower"):
            assert flower.bottom < soil.y and flower.x == plant.x


def check_sprouts():
    """Each sprout is as tall as its note is high in README.md's table, with a leaf for each beat."""
    heights = []
    for letters in ["gjuy", "bdps", "e", "lnr", "hio", "cmtv", "afw", "kx", "qz"]:
        (furrow,) = furrows_of(drawing.measure(draw(letters)))
        tops = set()
        for letter, plant in zip(letters, plants_of(furrow), strict=True):
            (stem,) = plant.having("class", "stem")
            tops.add(stem.top)
            leaves = plant.having("href", "#leaf")
            assert len(leaves) == (2 if letter in "aeiou" else 1), letter
            assert all((leaf.x, leaf.y) == (plant.x, stem.top) for leaf in leaves), letter
            assert not any(one.overlaps(other) for one, other in pairwise(leaves)), letter

        (top,) = tops
        (golden_twine,) = furrow.having("class", "twine home")
        assert (top == golden_twine.top) == (letters == "e"), letters
        heights.append(furrow.y - top)

    assert all(0 < lower < higher for lower, higher in pairwise(heights)), heights


def check_risen_sprouts(question, alike):
    """A question's sprouts are those of a text that has other letters for the notes that rose."""
    def sprouts(text):
        (furrow,) = furrows_of(drawing.measure(draw(text)))
        return [[stem.top for stem in plant.having("class", "stem")] for plant in plants_of(furrow)]

    assert sprouts(question) == sprouts(alike), question


def check_seeds_show():
    """The letters, whose colors are in the style sheet, stand out from the soil."""
    packet = draw("be")
    (soil,) = packet.findall(f".//*[@id='soil']/{SVG}path[@fill]")
    inks = re.findall(r"\.seed[^}]*fill: (#\w+)", packet.find(SVG + "style").text)
    assert len(inks) == 2 and all(brightness(ink) - brightness(soil.get("fill")) > 0.3 for ink in inks), inks


def check_sown_in_order(text, expected):
    """Reads the furrows back, with a _ for each hole. Nothing is drawn for a space."""
    def read(plant):
        if plant.having("href", "#hole"):
            return "_"
        return "/" if plant.having("href", "#post") else words_of(plant)

    furrows = furrows_of(drawing.measure(draw(text)))
    assert ["".join(read(plant) for plant in plants_of(furrow)) for furrow in furrows] == expected


def check_width(places):
    """A poem's furrows begin at one left edge, and the longest fills the soil, which fills the paper."""
    packet = draw("a\n" + "b" * places + "\n" + "c" * min(places, 72))
    check_layout(packet)
    assert int(packet.get("width")) == min(780 + 34 * max(places - 18, 0), 1280)

    picture = drawing.measure(packet)
    short, long, *carried, last = [plants_of(furrow) for furrow in furrows_of(picture)]
    assert len(long) == min(places, 72) and bool(carried) == (places > 72)
    assert short[0].x == long[0].x == last[0].x < picture.left + 120
    assert all(plants[0].x >= long[2].x for plants in carried)
    assert places < 18 or long[-1].x > picture.right - 120
    assert all(seed.bottom - seed.top > 11 for seed in picture.having("class", "seed")), "too small to read"


def check_beds(poem, expected):
    """Reads back each bed's heading and any stamp, and counts its furrows and its flowers."""
    packet = draw(poem)
    check_layout(packet)
    found = []
    for bed in drawing.measure(packet).having("class", "bed"):
        heading = bed.parts[1]
        assert heading.bottom <= furrows_of(bed)[0].top and heading.bottom - heading.top >= 16
        stamps = [words_of(stamp).strip() for stamp in bed.having("class", "stamp")]
        found.append((words_of(heading), *stamps, len(furrows_of(bed)), len(bed.having("href", "#flower"))))
    assert found == expected, found


check_beds("a calm wind / drifts on\n\nthe end\n\n/\nhome", [
    ("Verse 1, at 0:00.0 · 0 bells", "Nothing to declare", 1, 0),
    ("Verse 2, at 0:16.2 · 0 bells", 1, 0),
    ("Verse 3, at 0:24.0 · 1 bell", 2, 1),
])
check_beds("/" + "e" * 100 + "\n\n" + "z/" * 36, [
    ("Verse 1, at 0:00.0 · 100 bells", 2, 100),
    ("Verse 2, at 1:25.4 · 0 bells", "Nothing to declare", 1, 0),
])
check_beds("quiz/quiz/quiz/qu/\n\nz", [
    ("Verse 1, at 0:00.0 · 0 bells", "Nothing to declare", 1, 0),
    ("Verse 2, at 0:17.4 · 0 bells", "Nothing to declare", 1, 0),
])
for places in [*range(1, 75), 300]:
    check_width(places)
check_sprouts()
check_risen_sprouts("g?s?e?l?o?t?a?k?z?", "b.l.e.h.c.a.k.z.z.")
check_risen_sprouts("why / not?? me?", "why / nof.. me.")
check_packet("Why? / is it us？", "Why?isitus？", 0)
check_seeds_show()
check_sown_in_order("We were here / we were free, / Éa!", ["Wewerehere/", "w_w_r_fr__,/", "_a!"])
check_sown_in_order("We were here / we were free,\nÉa!\n\nÉa!", ["Wewerehere/w_w_r_fr__,", "_a!", "Éa!"])
check_packet("/" + "bee " * 50 + "\nquiz" + " " * 200 + "e", "b" * 50 + "quiz", 101)
check_packet("we were here / we were free", "wewereherewwrfr", 5)
check_packet("<a href='x'>&amp;\x01]]>", "<ahref='x'>&amp;]]>", 0)
check_packet("/" + "bee" * 500, "b" * 500, 1000)
check_packet("e", "e", 0)
check_packet("no stop / or hold up", "nostoporholdup", 0)
check_packet("hello / world", "helloworld", 0)
check_packet("/eeeeeeeeeeeeeeeee quizquizquizquizqu e" + " " * 40 + "e", "quizquizquizquizqu", 19)
