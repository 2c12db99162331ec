#!/usr/bin/env python3
"""Prints the sheet from a real browser, and looks at the paper that would come out."""
import itertools
import re
import zlib

import cards
from browser import PAPERS, chromium
from picture import Box, around, corners, grown, numbers

MM_PER_POINT = 25.4 / 72

# A printer leaves this much of the paper blank, in millimetres.
MARGIN = 7

# The cross and the words stay within this part of the sheet, in tenths of a millimetre.
DRAWN = Box(70, 70, 2720, 2030)

# How Chromium starts a page: it scales to dots, clips, and then scales the sheet and fills it white.
PAGE_START = re.compile(r"(.*) cm\nq\n(.*) re\nW\* n\nq\n(.*) cm\n(?:.*\n){2}0 0 2790 2100 re\n")


def pages(pdf):
    """For each page, the part that gets ink, and where what's drawn lands, in millimetres."""
    found = []
    for stream in re.findall(rb"stream\n(.*?)\nendstream", pdf, re.S):
        if start := PAGE_START.match(zlib.decompress(stream).decode("latin-1")):
            [dot, *_], [x, y, width, height], [a, _, _, d, e, f] = map(numbers, start.groups())
            inked = (x, y, x + width, y + height)
            drawn = around([(a * across + e, d * down + f) for across, down in corners(DRAWN)])
            unit = dot * MM_PER_POINT
            found.append([Box(*(side * unit for side in box)) for box in (inked, drawn)])
    assert len(found) == len(re.findall(rb"/Type /Page\b", pdf)), "a page couldn't be read"
    return found


def is_within(box, outer):
    """Allows a tenth of a millimetre, since the browser rounds to whole pixels."""
    left, top, right, bottom = grown(outer, 0.1)
    return all(left < x < right and top < y < bottom for x, y in corners(box))


def faults(pdf):
    """The sheet has to be on one page, whole, and at the size that the type was measured for."""
    [(inked, drawn), *others] = pages(pdf)
    _, _, width, height = numbers(re.search(rb"/MediaBox \[(.*?)\]", pdf)[1].decode())
    reach = Box(MARGIN, MARGIN, width * MM_PER_POINT - MARGIN, height * MM_PER_POINT - MARGIN)
    scale = 10 * (drawn.right - drawn.left) / (DRAWN.right - DRAWN.left)
    if others:
        yield f"takes {1 + len(others)} pages"
    if not is_within(drawn, inked) or not is_within(drawn, reach):
        yield "is cut off"
    if abs(scale - 1) > 0.002:
        yield f"is {scale:.0%} of its size"


found = []
with chromium() as browser:
    for arguments in (("-s", "5"), cards.FULLEST, cards.LONG_NAMES):
        tab = browser.open(cards.run(*arguments))

        # The dialog starts out in portrait, and not everyone will change it.
        for paper, is_landscape in itertools.product(PAPERS, (True, False)):
            pdf = browser.print(tab, paper, is_landscape)
            way = "landscape" if is_landscape else "portrait"
            found += [f"seed {arguments[1]}, {paper} {way}: {fault}" for fault in faults(pdf)]
assert not found, "\n".join(found)
