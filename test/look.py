#!/usr/bin/env python3
"""Looks at the sheet that the built program prints, as it would come out of a colour printer."""
import colorsys
import itertools
from collections import namedtuple

import cards
from flaps import bare_cloth, flaps_of
from picture import Box, Picture, channels, contrast, grown, outline, outward, overlap, text_box

# WCAG asks for this much between small text and what's behind it.
LEAST_CONTRAST = 4.5

# A printer leaves this much blank, in tenths of a millimetre.
MARGIN = 70

# Grounds that are closer than this on the colour wheel, in degrees, look like shades of one colour.
LEAST_HUE_GAP = 30

SUN = Box(616, 382, 828, 594)

Cloth = namedtuple("Cloth", "ground figures")


def check_page(sheet):
    """A unit is a tenth of a millimetre, and the page fits on both A4 and Letter."""
    assert (sheet.root.get("width"), sheet.root.get("height")) == ("279mm", "210mm")
    assert sheet.page == (0, 0, 2790, 2100)


def check_words(sheet):
    """Nothing lies over a word, not even a cut or a fold, and it stands out from its ground."""
    for word in sheet.words():
        seen = sheet.look_at(word)
        assert seen, f"{word.text}: is hidden"
        color, behind = seen
        assert all(contrast(color, other) >= LEAST_CONTRAST for other in behind), (word.text, seen)
        left, top, right, bottom = grown(word.box, MARGIN)
        assert min(left, top, sheet.page.right - right, sheet.page.bottom - bottom) >= 0, word


def check_sizes(sheet):
    """No type is smaller than 2.6 mm, or 2.2 mm under the round window."""
    story = set(sheet.by_id["arm-left"].iter())
    for word in sheet.words():
        is_on_sun = word.element in story and overlap(text_box(word.element), SUN)
        assert word.size >= (22 if is_on_sun else 26), word


def check_lines(sheet):
    """Every line to cut or fold along is drawn, in a dark colour, over whatever else is there."""
    lines = [(line, []) for line in sheet.root.findall("path[@class]")]
    for arm in sheet.root.findall("g[@id]/g"):
        lines += [(rect, [arm]) for rect in arm.findall(".//g[@class='window']/rect")]
    assert len(lines) == 1 + 4 + 6
    for line, parents in lines:
        [(_, points)] = outline(line)
        for parent in parents:
            points = outward(parent, points)
        for (x1, y1), (x2, y2) in zip(points, points[1:]):
            if abs(x2 - x1) + abs(y2 - y1) > 10:
                x, y = (x1 + x2) / 2, (y1 + y2) / 2
                top = next(sheet.marks(grown(Box(x, y, x, y), 0.25)))
                assert top.element is line and top.part == "stroke", (line.attrib, top)
                assert contrast(top.color, "#fff") >= LEAST_CONTRAST, line.attrib


def is_large(mark):
    """Two patterns may have the same dots and stars between their figures."""
    boxes = [box for box, _ in outline(mark.element)]
    return any(max(box.right - box.left, box.bottom - box.top) > 80 for box in boxes)


def cloth_of(sheet, flap):
    """Returns the colour of a flap's ground, and the large shapes that show on it."""
    [arm] = flap
    ground, over = bare_cloth(sheet, arm)
    figures = {mark.element.get("d") for mark in over if mark.part == "fill" and is_large(mark)}
    assert figures, "the cloth has no pattern"
    assert over[0].part == "stroke" and len(outline(over[0].element)) >= 10, "it isn't crackled"
    return Cloth(ground.color, figures)


def check_cloths(cloths):
    for one, other in itertools.combinations(cloths, 2):
        first, second = (colorsys.rgb_to_hsv(*channels(cloth.ground))[0] for cloth in (one, other))
        gap = 360 * min((first - second) % 1, (second - first) % 1)
        assert gap >= LEAST_HUE_GAP, f"two sisters wear {one.ground} and {other.ground}"
        assert not one.figures & other.figures, "two sisters wear the same pattern"


def check_patches(sheet, flap, cloth):
    """A flap's words don't run off their patches. Her corrections and name are on her colour."""
    grounds = []
    for word in sheet.words(flap):
        _, behind = sheet.look_at(word)
        assert len(behind) == 1, f"{word.text}: runs off its patch"
        if word.element.get("font-weight") == "bold":
            grounds += behind
    assert grounds == [cloth.ground] * 3, grounds


def check_key(sheet, cloths):
    """The back shows each of the six orders once, as the sisters' colours numbered 1, 2, 3."""
    digits = [word for word in sheet.words(sheet.root.find("g")) if word.text in ("1", "2", "3")]
    digits.sort(key=lambda word: (word.box.top, word.box.left))
    assert [word.text for word in digits] == ["1", "2", "3"] * 6
    colors = [sheet.look_at(word)[1][0] for word in digits]
    orders = zip(colors[::3], colors[1::3], colors[2::3])
    assert sorted(orders) == sorted(itertools.permutations(cloth.ground for cloth in cloths)), colors


def check(*arguments):
    """Returns the sisters' cloths."""
    sheet = Picture(cards.run(*arguments))
    flaps = flaps_of(sheet)
    assert len(flaps) == 3
    check_page(sheet)
    check_words(sheet)
    check_sizes(sheet)
    check_lines(sheet)
    cloths = [cloth_of(sheet, flap) for flap in flaps]
    check_cloths(cloths)
    for flap, cloth in zip(flaps, cloths):
        check_patches(sheet, flap, cloth)
    check_key(sheet, cloths)
    return cloths


cards.try_all(check)

# A seed picks the same cloths whatever the words are.
for card in cards.TYPED[:5] + cards.SAID[-2:]:
    assert check(*card.arguments) == check(*card.arguments[:2]), card.arguments

# The sheet says that its seed will bring back the same patterns, so each sister has to keep hers.
assert [cloth.ground for cloth in check("-s", "5")] == ["#c2126e", "#ff9a14", "#047e7c"]
