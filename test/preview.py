#!/usr/bin/env python3
"""Reads the six cards that `--show folded` draws, going only by what can be seen on each."""
import cards
from picture import Picture


def colors_on_arms(sheet):
    """Maps each line of words to the colours that it's printed in, and on."""
    colors = {}
    for arm in sheet.root.findall("g[@id]"):
        for word in sheet.words(arm):
            color, behind = sheet.look_at(word)
            colors.setdefault(word.text, set()).add((color, behind[-1]))
    return colors


def read(preview, cell, colors):
    """Returns a folded card's caption, and its words from the top row to the round window."""
    story = set(preview.by_id["arm-left"].iter())
    words = sorted(preview.words(cell), key=lambda word: (word.box.top, word.box.left))
    caption = words.pop()
    assert preview.look_at(caption), caption
    visible = []
    for word in words:
        if seen := preview.look_at(word):
            color, behind = seen
            assert word.facing == 1, word
            assert (color, behind[-1]) in colors[word.text], f"{word.text}: isn't as on the sheet"
            visible.append(word)
    for word in [caption, *visible]:
        assert min(word.box) >= 0, word
        assert word.box.right <= preview.page.right and word.box.bottom <= preview.page.bottom, word
    visible.sort(key=lambda word: word.element in story)
    return caption.text, cards.read_out(word.text for word in visible)


def check(*arguments):
    colors = colors_on_arms(Picture(cards.run(*arguments)))
    preview = Picture(cards.run(*arguments, "--show", "folded"))
    readings = [read(preview, cell, colors) for cell in preview.root.findall("g")]
    assert sorted(readings) == sorted(cards.tellings(*arguments).items()), readings


cards.try_all(check)
