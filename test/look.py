#!/usr/bin/env python3
"""Reads the built program's packet as XML, and checks what's drawn on it."""
import os
import subprocess
import xml.etree.ElementTree as xml

SVG = "{http://www.w3.org/2000/svg}"


def check_packet(sentence, sown, bells):
    subprocess.run([os.environ["PROGRAM"]], input=sentence.encode(), check=True, stdout=subprocess.DEVNULL)
    packet = xml.parse("note/packet.svg").getroot()
    texts = list(packet.iter(SVG + "text"))
    assert "".join(text.text for text in texts if "seed" in text.get("class", "")) == sown
    assert f"Contents: {bells:,} bells" in [text.text for text in texts]

    ids = {"#" + element.get("id", "") for element in packet.iter()}
    assert all(use.get("href") in ids for use in packet.iter(SVG + "use"))

    # A hole and its flower are drawn in one group, with the flower straight above.
    beds = [[use for use in group if use.get("href") in ("#hole", "#flower")] for group in packet.iter()]
    beds = [bed for bed in beds if bed]
    assert len(beds) == bells
    for hole, flower in beds:
        assert (hole.get("href"), flower.get("href")) == ("#hole", "#flower")
        assert hole.get("x") == flower.get("x") and int(flower.get("y")) < 0


check_packet("we were here / we were free", "wewereherewwrfr", 5)
check_packet("<a href='x'>&amp;\x01]]>", "<ahref='x'>&amp;]]>", 0)
check_packet("/" + "bee" * 500, "b" * 500, 1000)
