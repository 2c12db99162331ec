#!/usr/bin/env python3
"""Looks at the sheet that the built program prints, as it would come out of a colour printer."""
import cards
from picture import Box, Picture, contrast, grown, outline, outward

# WCAG asks for this much between small text and what's behind it.
LEAST_CONTRAST = 4.5

# A printer leaves this much blank, in tenths of a millimetre.
MARGIN = 70


def check_page(sheet):
    """A unit is a tenth of a millimetre, and the page fits on both A4 and Letter."""
    assert (sheet.root.get("width"), sheet.root.get("height")) == ("279mm", "210mm")
    assert sheet.page == (0, 0, 2790, 2100)


def check_words(sheet):
    """Nothing lies over a word, not even a cut or a fold, and it stands out from its ground."""
    for word in sheet.words():
        seen = sheet.look_at(word)
        assert seen, f"{word.text}: is hidden"
        color, behind = seen
        assert all(contrast(color, other) >= LEAST_CONTRAST for other in behind), (word.text, seen)
        left, top, right, bottom = grown(word.box, MARGIN)
        assert min(left, top, sheet.page.right - right, sheet.page.bottom - bottom) >= 0, word


def check_lines(sheet):
    """Every line to cut or fold along is drawn, in a dark colour, over whatever else is there."""
    lines = [(line, []) for line in sheet.root.findall("path[@class]")]
    for arm in sheet.root.findall("g[@id]/g"):
        lines += [(rect, [arm]) for rect in arm.findall(".//g[@class='window']/rect")]
    assert len(lines) == 1 + 4 + 6
    for line, parents in lines:
        [(_, points)] = outline(line)
        for parent in parents:
            points = outward(parent, points)
        for (x1, y1), (x2, y2) in zip(points, points[1:]):
            if abs(x2 - x1) + abs(y2 - y1) > 10:
                x, y = (x1 + x2) / 2, (y1 + y2) / 2
                top = next(sheet.marks(grown(Box(x, y, x, y), 0.25)))
                assert top.element is line and top.part == "stroke", (line.attrib, top)
                assert contrast(top.color, "#fff") >= LEAST_CONTRAST, line.attrib


def check_patches(sheet, flap):
    """A flap's words are each on one plain colour, and don't run off it onto the cloth."""
    for word in sheet.words(flap):
        _, behind = sheet.look_at(word)
        assert len(behind) == 1, f"{word.text}: runs off its patch"


def check(*arguments):
    sheet = Picture(cards.run(*arguments))
    flaps = [arm for arm in sheet.root.findall("g[@id]") if arm.findall(".//g[@class='window']")]
    assert len(flaps) == 3
    check_page(sheet)
    check_words(sheet)
    check_lines(sheet)
    for flap in flaps:
        check_patches(sheet, flap)


cards.try_all(check)
