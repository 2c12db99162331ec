#!/usr/bin/env python3
"""Compares `--wears` and `--show cloths` with the cloths that the built program draws."""
import re

import cards
from flaps import bare_cloth, flaps_of
from picture import Picture

# Each colour's ground, and then its three dyes.
COLORS = {
    "red": ["#cf1f2e", "#24122e", "#ffc61a", "#0fa3a0"],
    "pink": ["#c2126e", "#2a0e3a", "#ffb01f", "#7cc943"],
    "yellow": ["#ffc20e", "#1b1650", "#e5322d", "#1490c8"],
    "orange": ["#ff9a14", "#261238", "#0b9b86", "#ffe14d"],
    "blue": ["#1f47b8", "#0d1038", "#ff8a1c", "#ffd92e"],
    "teal": ["#047e7c", "#10203a", "#ffd21f", "#f2517f"],
    "green": ["#187f34", "#191433", "#ff7f1f", "#ffe23d"],
}

UNDYED = "#fff8e7"

# The start of a shape that only that motif has.
MOTIFS = {
    "ripples": "M-100 0a100 100",
    "fish": "M-70 0C-30-66",
    "cowries": "M0-14C-50-26",
    "fans": "M0 76L-108-14",
    "hibiscus": "M0 0C-62-36",
    "leaves": "M-122 0C-60-86",
}


def describe(picture, group, placed):
    """Names the sister whose tag shows in the group, and the cloth that's seen where it's placed."""
    ground, over = bare_cloth(picture, placed)
    [color] = [name for name, dyes in COLORS.items() if dyes[0] == ground.color]
    assert {mark.color for mark in over} == {UNDYED, *COLORS[color][1:]}, f"{color}: wrong dyes"
    shapes = [mark.element.get("d", "") for mark in over]
    [motif] = [name for name, start in MOTIFS.items() if any(d.startswith(start) for d in shapes)]

    words = picture.words(group)
    *_, name = (word for word, after in zip(words, words[1:]) if after.text == "gets the last word:")
    assert picture.look_at(name)[1] == [ground.color], f"{name.text}: isn't on her colour"
    return f"{name.text}: {color} {motif}"


def check(*arguments):
    listed = cards.run(*arguments, "--show", "cloths").splitlines()
    sheet = Picture(cards.run(*arguments))
    flaps = flaps_of(sheet)
    assert sorted(describe(sheet, flap, flap[0]) for flap in flaps) == sorted(listed), listed

    frames = [frame.get("stroke") for frame in sheet.root.find("g").findall("rect[@fill='none']")]
    assert frames == [COLORS[line.split()[-2]][0] for line in listed], frames

    # Each sister is on top in two of the six orders.
    preview = Picture(cards.run(*arguments, "--show", "folded"))
    on_top = [describe(preview, cell, cell) for cell in preview.root.findall("g")]
    assert sorted(on_top) == sorted(listed * 2), on_top


def without_colors(svg):
    return re.sub(r"""(fill|stroke)=["']#[0-9a-f]+["']""", "", svg)


cards.try_all(check)

# A sister wears what she chose, and nothing changes but colours.
for arguments in cards.WORN:
    choices = [each.removeprefix("--wears=") for each in arguments if each.startswith("--wears=")]
    listed = cards.run(*arguments, "--show", "cloths").splitlines()
    assert choices and set(choices) <= {line.rpartition(" ")[0] for line in listed}, listed
    plain = [each for each in arguments if not each.startswith("--wears=")]
    for view in ("--show=sheet", "--show=folded"):
        before, after = cards.run(*plain, view), cards.run(*arguments, view)
        assert without_colors(before) == without_colors(after), arguments
